// An account that was renewed after canceling is in doubt, since it could go on being billed while
// all looks well.
import test_tabs { BrowserTab, css }
import ./helpers {
  close, compare, header, log_of, open_lines, open_log, progress, signup, standing, steps, take_all,
}

with test_tabs

const bolt: List<Text> = [
  "b1,2026-12-05T09:00:00Z,bolt,created,ok,Starter,2,2027-01-05",
  "b2,2027-01-03T09:00:00Z,bolt,upgraded,failed,Team,,",
]

const bolt_is_replayed = "1 | Replay | bolt | Upgrade: Team | b2"

const lost_cancellation: List<Text> = bolt + [
  "e2,2027-01-03T10:00:00Z,acme,canceled,failed,,,",
  "e3,2027-01-04T09:00:00Z,acme,renewed,ok,,,2027-02-04",
]

const lost_renewals: List<Text> = bolt + [
  "e2,2027-01-03T10:00:00Z,acme,canceled,ok,,,",
  "e3,2027-01-04T09:00:00Z,acme,renewed,failed,,,2027-02-04",
  "e4,2027-02-04T09:00:00Z,acme,renewed,failed,,,2027-03-04",
]

const came_back: List<Text> = bolt + [
  "e2,2027-01-03T10:00:00Z,acme,canceled,ok,,,",
  "e5,2027-01-03T15:00:00Z,acme,reactivated,ok,,,",
  "e3,2027-01-04T09:00:00Z,acme,renewed,failed,,,2027-02-04",
]

const caution = "Check that the customer came back. "
  + "This account has a renewal, e3, after the cancellation e2, and may be billed by mistake."

test "each failure of an account that was renewed after canceling has a caution, and its advice" {
  (lines, ids, advised) =
    each((lost_cancellation, "e2", "drop"), (lost_renewals, "e3 e4", "replay"))
  tab = open_lines(lines)
  expect tab.count(css(".caution")) == 0
  for id in ids.words() {
    tab.click("Open {id} of acme")
    expect tab.texts(css(".caution")) == [caution] and tab.count(css(".{advised}.advised")) == 1
  }
}

test "a renewal after a reactivation has no caution" {
  tab = open_lines(came_back)
  tab.click("Open e3 of acme")
  expect tab.count(css(".caution")) == 0
}

test "all the advice leaves her an account that was renewed after canceling, as its preview says" {
  tab = open_lines(lost_cancellation)
  tab.click("Take all the advice…")
  expect tab.texts(css(".preview h2")) == ["Take the advice for 1 failure?"]
  expect tab.texts(css(".preview dd")) == ["1", "0", "0"]
  expect tab.texts(css(".preview .tally strong")) == ["1", "1", "0"]
  expect tab.texts(css(".preview .alert")) == [
    "It leaves 1 failure to you. Where an account was renewed after canceling, "
      + "the log can't say whether the customer came back.",
  ]
  tab.click("Take the advice")
  expect progress(tab) == ["1 of 2", "1", "1", "0"] and steps(tab) == [bolt_is_replayed]
  expect not tab.is_visible("Take all the advice…")
  tab.click("See the 1 left to you")
  expect tab.texts(css(".failure strong")) == ["acme"] and tab.texts(css(".caution")) == [caution]
}

test "she can drop or replay a cancellation that a renewal followed, with no question" {
  (button, after, verdict) =
    each(("Drop", "Active", "Already right"), ("Replay", "Canceled", "Still differs"))
  tab = open_lines(lost_cancellation)
  take_all(tab)
  tab.click("See the 1 left to you")
  tab.click(button)
  expect tab.is_visible("See the repair list")
  expect standing(tab) == ["Active", after, "Active", verdict]
}

test "all the advice skips an account in doubt even once she has decided one of its failures" {
  tab = open_lines(lost_renewals)
  tab.click("Open e3 of acme")
  tab.click("Drop")
  take_all(tab)
  expect progress(tab) == ["2 of 3", "0", "1", "1"] and steps(tab) == [bolt_is_replayed]
  expect standing(tab) == ["Canceled", "Canceled", "Active", "Still differs"]
}

test "the hourglass marks what would be mended, even where all the advice skips the account" {
  tab = open_lines(lost_renewals)
  tab.click("Open e3 of acme")
  expect tab.texts(css(".replay .awaited dd")) == ["4 Feb 2027"]
}

test "all the advice replays a renewal that follows a reactivation" {
  tab = open_lines(came_back)
  tab.click("Take all the advice…")
  expect tab.count(css(".preview .alert")) == 0
  tab.click("Take the advice")
  expect progress(tab) == ["2 of 2", "0", "2", "0"]
  expect steps(tab) == [bolt_is_replayed, "2 | Replay | acme | Renewal: paid to 4 Feb 2027 | e3"]
}

fn named(tab: BrowserTab) -> List<Text> {
  tab.click("Repair list")
  tab.texts(css(".doubts li"))
}

const acme_is_named: List<Text> = ["acme has a renewal, e3, after the cancellation e2."]

test "the list's screen names an account in doubt until it's canceled, though it looks right" {
  tab = open_lines(lost_cancellation)
  take_all(tab)
  expect named(tab) == acme_is_named and tab.is_visible("No account still differs")
  tab.click("acme")
  tab.click("Drop")
  expect named(tab) == acme_is_named
  tab.click("Queue")
  tab.click("Replay")
  expect named(tab) == [] and tab.count(css(".steps .alert")) == 0
  tab.click("Undo")
  expect named(tab) == acme_is_named
}

test "each account in doubt is named once, and leads to its first undecided failure" {
  tab = open_lines(
    lost_renewals + [
      "b3,2027-01-06T09:00:00Z,bolt,canceled,failed,,,",
      "b4,2027-01-07T09:00:00Z,bolt,renewed,ok,,,2027-02-07",
    ]
  )
  both: List<Text> = ["bolt has a renewal, b4, after the cancellation b3."] + acme_is_named
  expect tab.is_visible("See the 4 left to you")
  for id in ["e3", "e4"] {
    expect named(tab) == both
    tab.click(css(".doubts button", text: "acme"))
    expect tab.texts(css(".pane code")) == [id]
    tab.click("Drop")
  }

  expect named(tab) == both[..1]
    and tab.has_text(css(".doubts strong"), "Check that 1 customer came back")
}

test "accounts in doubt come first while undecided, and a decided one's name opens the account" {
  tab = open_lines([
    "b1,2026-12-05T09:00:00Z,bolt,created,ok,Team,3,2027-01-05",
    "e2,2027-01-03T09:00:00Z,acme,canceled,failed,,,",
    "b2,2027-01-03T10:00:00Z,bolt,canceled,failed,,,",
    "e3,2027-01-04T09:00:00Z,acme,renewed,ok,,,2027-02-04",
    "b3,2027-01-05T09:00:00Z,bolt,renewed,ok,,,2027-02-05",
  ])
  bolt_is_named: List<Text> = ["bolt has a renewal, b3, after the cancellation b2."]
  expect named(tab) == acme_is_named + bolt_is_named
  tab.click("Queue")
  tab.click("Drop")
  expect named(tab) == bolt_is_named + acme_is_named
  tab.click(css(".doubts button", text: "acme"))
  expect tab.texts(css("dialog h2")) == ["acme"]
  tab.click("Close")
  tab.click(css(".doubts button", text: "bolt"))
  expect tab.texts(css(".pane code")) == ["b2"]
}

test "saved advice for an account that was renewed after canceling still opens, and stands" {
  tab = open_lines(lost_cancellation)
  saved = tab.stored(:local, "work") else ""
  tab.store(
    :local,
    "work",
    saved.replace(`"decisions":{}`, `"decisions":{"b2":"replay","e2":"drop"}`),
  )
  tab.reload()
  expect progress(tab) == ["2 of 2", "1", "1", "0"] and named(tab) == acme_is_named
}

const late_cancellation: List<Text> = [
  "e2,2027-01-03T09:00:00Z,acme,canceled,failed,,,",
  "e3,2027-01-04T09:00:00Z,acme,renewed,ok,,,2027-02-04",
  "e4,2027-01-05T09:00:00Z,acme,payment_failed,failed,,,",
  "e2,2027-01-08T09:00:00Z,acme,canceled,ok,,,",
]

test "a cancellation that only succeeded after the renewal leaves its account to her" {
  tab = open_lines(late_cancellation + bolt)
  for id in ["e2", "e4"] {
    tab.click("Open {id} of acme")
    expect tab.texts(css(".caution")) == [caution]
  }

  take_all(tab)
  expect progress(tab)[0] == "1 of 3" and steps(tab) == [bolt_is_replayed]
  expect named(tab) == acme_is_named
  expect standing(tab) == ["Canceled", "Canceled", "Past due", "Still differs"]
}

test "once all is decided, an account in doubt is named just if it would end up live" {
  tab = open_lines(late_cancellation)
  expect tab.is_visible("See the 2 left to you") and not tab.is_visible("Take all the advice…")
  tab.click("Drop")
  tab.click("Open e4 of acme")
  tab.click("Drop")
  expect named(tab) == []
  tab.click("Queue")
  expect tab.count(css(".substitute.advised")) == 1
  tab.click("Substitute")
  expect standing(tab) == ["Canceled", "Past due", "Past due", "Repaired"]
  expect named(tab) == acme_is_named
}

test "a renewal that found it canceled on the day is in no doubt" {
  tab = open_lines([late_cancellation[0].replace("failed", "ok")] + late_cancellation[1..3])
  expect tab.count(css(".caution")) == 0
  take_all(tab)
  expect steps(tab) == ["1 | Replay | acme | Missed payment | e4"] and named(tab) == []
}

test "a customer whom a retry revived, and who is then billed again, is named" {
  lines: List<Text> = [
    "e2,2027-01-03T09:00:00Z,acme,upgraded,failed,Team,,",
    "e3,2027-01-04T09:00:00Z,acme,canceled,ok,,,",
    "e2,2027-01-05T09:00:00Z,acme,upgraded,ok,Team,,",
  ]
  tab = open_lines(lines)
  tab.click("Drop")
  close(tab, "acme")
  renewed = "e4,2027-01-06T09:00:00Z,acme,renewed,ok,,,2027-02-04"
  compare(tab, log_of([signup] + lines + [renewed]))
  expect tab.texts(css(".keeping tbody tr > *"))
    == ["Closing correction for acme", "Its account no longer differs."]
  tab.click("Keep my decisions")
  expect tab.count(css(".drop.chosen")) == 1
  expect tab.texts(css(".caution")) == [caution.replace("e3", "e4").replace("e2", "e3")]
  expect standing(tab) == ["Active", "Active", "Active", "Already right"]
  expect named(tab) == ["acme has a renewal, e4, after the cancellation e3."]
}

test "an account in doubt is named even with no failure, and its name opens it" {
  tab = open_log(
    [
      "{header},processed_at",
      "e1,2027-01-02T09:00:00Z,acme,upgraded,ok,Team,,,2027-01-03T12:00:00Z",
      "e2,2027-01-03T09:00:00Z,acme,canceled,ok",
      "e3,2027-01-04T09:00:00Z,acme,renewed,ok,,,2027-02-04",
    ].join("\n")
  )
  expect named(tab) == acme_is_named
  tab.click(css(".doubts button"))
  expect tab.texts(css("dialog h2")) == ["acme"]
}
