// Closing corrections, from the page.
import test_tabs { BrowserTab, css, open_tab }
import ./helpers {
  close, compare, figures, locked_out, log_of, open_lines, open_log, signup, steps, take_all, twice,
}

with test_tabs

// Opens a log as if it had been saved, with these members after it.
fn open_saved(lines: [Text], members: Str) -> BrowserTab {
  tab = open_log()
  tab.store(:local, "work", `{"log":"` + log_of(lines).replace("\n", `\n`) + `",` + members + "}")
  tab.reload()
  tab
}

test "a saved closing correction is on the list, in the figures and in Accounts" {
  tab = open_saved([signup] + twice, `"decisions":{},"closings":{"acme":["seats"]}`)
  expect steps(tab) == ["1 | Closing | acme | Correction: 8 seats | close1_acme"]
  expect figures(tab) == ["0", "1", "0"] and tab.texts(css("h1")) == ["1 repair"]
  tab.click("Accounts")
  expect tab.texts(css("tbody tr > :nth-child(4)")) == ["1"]
}

test "whatever was saved, a closing correction sets only what's wrong, and is never empty" {
  closings = `"closings":{"acme":["status","plan","seats"],"bolt":["plan"],"gone":["plan"]}`
  tab = open_saved([signup, "b1,2027-01-03T09:00:00Z,bolt,created,ok,Team,2,"] + twice, closings)
  expect steps(tab) == ["1 | Closing | acme | Correction: 8 seats | close1_acme"]
}

test "work that was saved earlier still opens, even with a closing correction's id in its log" {
  tab = open_saved(
    [signup, "close1_acme,2027-01-03T09:00:00Z,acme,canceled,failed,,,"],
    `"decisions":{"close1_acme":"replay"}`,
  )
  expect steps(tab) == ["1 | Replay | acme | Cancellation | close1_acme"]
}

test "work is saved under the names that earlier versions of the page gave it" {
  tab = open_lines(twice + ["e3,2027-01-03T09:00:00Z,acme,upgraded,failed,Team,,"])
  tab.click("Substitute")
  close(tab, "acme")
  saved = tab.stored(:local, "work") else ""
  expect saved.starts_with(`{"log":"id,time,`)
  expect saved.cut_text("Team,,").1
    == `","decisions":{"e3":{"correct":{"plan":"Team","seats":{"shift":0}}}},"closings":{"acme":["seats"]}}`
}

test "a closing correction doesn't take the id of a line that was left out" {
  tab = open_saved(
    [signup] + twice + ["close1_acme,2027-01-03T09:00:00Z,acme,note,ok,,,"],
    `"closings":{"acme":["seats"]}`,
  )
  expect steps(tab) == ["1 | Closing | acme | Correction: 8 seats | close2_acme"]
}

const offer = "Add a closing correction for acme"

// Why acme isn't offered one, which both screens have to agree on.
fn refusal(tab: BrowserTab) -> List<Text> {
  tab.click("Repair list")
  notes = tab.texts(css(".notes"))
  expect tab.count(css(".offer")) == 0
  tab.click("Accounts")
  tab.click("acme")
  expect tab.texts(css(".notes")) == notes and not tab.is_visible("Add a closing correction…")
  tab.click("Close")
  notes
}

test "an account that never had a failure is closed, after a look at each value" {
  tab = open_lines(twice)
  tab.click("Repair list")
  tab.click(offer)
  expect tab.texts(css(".closing label")) == ["Seats: 8"]
  expect tab.texts(css(".before dd")) == ["Active", "Starter", "11", "4 Jan 2027"]
  expect tab.texts(css(".after dd")) == ["Active", "Starter", "8", "4 Jan 2027"]
  expect tab.texts(css(".after .verdict")) == ["Repaired"] and figures(tab) == ["0", "0", "1"]
  tab.click("Seats: 8")
  expect tab.is_disabled("Add it") and tab.texts(css(".after .verdict")) == ["Differs in seats"]
  tab.click("Seats: 8")
  tab.click("Add it")
  expect figures(tab) == ["0", "1", "0"] and tab.is_visible("No account still differs")
  tab.click("Download JSON lines")
  expect tab.downloads().map(file => file.text()) == [
    `{"step":1,"action":"correct","id":"close1_acme","account":"acme","type":"corrected","seats":"8"}`
      + "\n",
  ]
  compare(tab, log_of([signup]))
  expect tab.is_visible("You'll lose 1 decision about the last one.")
}

test "she can add a closing correction from Accounts, and remove it from the list" {
  tab = open_lines(twice)
  tab.click("Accounts")
  tab.click("acme")
  tab.click("Add a closing correction…")
  tab.click("Add it")
  expect tab.texts(css(".closed > span")) == ["Closing close1_acme: 8 seats"]
  expect not tab.is_visible("Add a closing correction…")
  tab.click("Close")
  tab.click("Repair list")
  tab.click("close1_acme")
  tab.click("Remove it")
  tab.click("Close")
  expect steps(tab) == [] and figures(tab) == ["0", "0", "1"]
  tab.press("ctrl+z")
  expect figures(tab) == ["0", "1", "0"]
}

test "seats that have no total are closed by a change" {
  tab = open_log(log_of(twice))
  close(tab, "acme")
  expect steps(tab) == ["1 | Closing | acme | Correction: -3 seats | close1_acme"]
  tab.click("close1_acme")
  expect tab.texts(css(".states section:nth-child(2) dd"))[2] == "Unknown +3"
  expect tab.texts(css(".states .verdict")) == ["Repaired"]
}

test "no closing correction is offered where no value can be reached" {
  tab = open_log(log_of(twice + ["fix1_e0,2027-01-03T09:00:00Z,acme,corrected,ok,Team,20,"]))
  expect refusal(tab) == [
    "It can't have a closing correction. "
      + "The proper order leaves the plan and seats unknown, which no step can restore.",
  ]
  expect figures(tab) == ["0", "0", "1"]
}

const logged = "close1_acme,2027-01-09T09:00:00Z,acme,corrected,ok,,8,"

test "a closing correction that has run leaves nothing to close, until the event repeats" {
  tab = open_lines(twice + [logged])
  expect refusal(tab) == [] and figures(tab) == ["1", "0", "0"]
  compare(
    tab,
    log_of([signup] + twice + [logged, "e2,2027-01-10T09:00:00Z,acme,seats_changed,ok,,+3,"]),
  )
  close(tab, "acme")
  expect steps(tab) == ["1 | Closing | acme | Correction: 8 seats | close2_acme"]
}

test "a closing correction that failed is in the queue, and is replayed" {
  tab = open_lines(twice + [logged.replace(",ok,", ",failed,")])
  expect tab.texts(css(".pane code")) == ["close1_acme"] and tab.count(css(".replay.advised")) == 1
  tab.click("Replay")
  expect refusal(tab) == [] and figures(tab) == ["0", "1", "0"]
}

const no_comeback =
  "The status is left alone, since the log doesn't show that the customer came back. "
    + "That takes a signup, reactivation or change of plan that wasn't canceled later."

test "a late cancellation stands after a renewal, or if it could have followed the comeback" {
  (from, to) = each(("reactivated,ok,,,", "renewed,ok,,,2027-02-04"), ("04T08:00:00Z", "04"))
  tab = open_lines(locked_out.map(line => line.replace(from, to)))
  tab.click("Drop")
  expect refusal(tab) == ["It can't have a closing correction. {no_comeback}"]
  expect tab.has_text(css("tbody tr > :nth-child(5)"), "Canceled")
    and figures(tab) == ["0", "0", "1"]
}

const revived: List<Text> = [
  "e2,2027-01-04T09:00:00Z,acme,renewed,failed,,,2027-02-04",
  "e3,2027-01-04T12:00:00Z,acme,upgraded,failed,Team,,",
  "e4,2027-01-05T10:00:00Z,acme,canceled,ok,,,",
  "e2,2027-01-06T09:00:00Z,acme,renewed,ok,,,2027-02-04",
]

const replay_and_cancel: List<Text> = [
  "1 | Replay | acme | Upgrade: Team | e3",
  "2 | Closing | acme | Correction: canceled | close1_acme",
]

const removal = "That removed the closing correction for acme. Undo brings it back."

fn open_closed() -> BrowserTab {
  tab = open_lines(revived)
  take_all(tab)
  close(tab, "acme")
  tab.click("e3")
  tab
}

test "only the chosen card, and its timeline, has the closing correction" {
  tab = open_closed()
  expect tab.texts(css(".replay.chosen dd")) == ["Canceled", "Team", "5", "4 Feb 2027"]
  expect tab.texts(css(".substitute dd")) == ["Active", "Team", "5", "4 Feb 2027"]
  expect tab.texts(css(".drop dd")) == ["Active", "Starter", "5", "4 Feb 2027"]
  tab.hover(css(".option.replay"))
  expect tab.texts(css(".landing strong")) == ["Late", "Replay", "Closing"]
  expect tab.texts(css(".band.applied")) == ["Active", "Canceled", "Active", "Canceled"]
  tab.hover(css(".option.drop"))
  expect tab.texts(css(".landing strong")) == ["Late"]

  // Choosing it again changes nothing.
  tab.click("Replay")
  expect not tab.is_visible(removal) and steps(tab) == replay_and_cancel
}

test "any change of decision removes the closing correction and says so, and undo restores it" {
  set_time_limit(120s)
  tab = open_closed()
  match each(0..4) {
    0 => tab.click("Drop")
    1 => tab.click("Clear decision")
    2 => tab.press_in("Previous failure", "s")
    else => {
      tab.click("Edit the correction")
      tab.type("Plan", "Hers")
      expect tab.texts(css(".result dd"))[0] == "Active"
      tab.click("Substitute this")
    }
  }

  expect tab.is_visible(removal) and not steps(tab).any(step => step.contains("Closing"))
  tab.click("Undo")
  expect steps(tab) == replay_and_cancel
}

test "a closing correction outlasts other accounts' decisions, and the preview counts it" {
  tab = open_log()
  close(tab, "elm")
  tab.click("Queue")
  tab.click("Substitute")
  tab.click("Take all the advice…")
  expect tab.texts(css(".preview .tally strong")) == ["2", "3", "0"]
  tab.click("Take the advice")
  expect steps(tab)[3..] == ["4 | Closing | elm | Correction: 23 seats | close1_elm"]
}

// Opens the preview, and gives how many it cancels, makes live and leaves to her.
fn preview_all(tab: BrowserTab) -> List<Text> {
  tab.click("Repair list")
  tab.click("Close them all…")
  tab.texts(css(".preview dd"))
}

fn leaves_acme(tab: BrowserTab) -> Bool {
  is_left = preview_all(tab) == ["0", "0", "1"] and tab.is_disabled("Close them")
  tab.click("Not now")
  is_left
}

fn sheet(tab: BrowserTab) -> List<Text> {
  tab.click("Download CSV")
  tab.downloads().flat_map(file => file.text().lines()[1..].map(line => "{line}"))
}

test "the sample's last four accounts are closed at once, as one undo, and stay so" {
  set_time_limit(120s)
  tab = open_tab("/")
  tab.click("Try a sample outage")
  take_all(tab)
  expect preview_all(tab) == ["2", "0", "0"] and figures(tab) == ["62", "114", "4"]
  expect tab.texts(css(".preview tbody tr > *")).chunks(2).list().map(cells => cells.join(" | "))
    == [
      "delta-studio | Seats: 17 → 14",
      "indigo-freight | Status: Active → Canceled",
      "juniper-works | Status: Active → Canceled",
      "willow-studio | Seats: 30 → 25",
    ]
  expect tab.texts(css(".preview .tally strong")) == ["62", "118", "0"]
  tab.click("Close them")
  expect figures(tab) == ["62", "118", "0"]
  tab.click("Undo")
  expect figures(tab) == ["62", "114", "4"] and tab.texts(css("h1")) == ["164 repairs"]
  tab.click("Redo")
  tab.reload()
  tab.click("Repair list")
  tab.click("Copy")
  expect figures(tab) == ["62", "118", "0"]
    and (tab.copied() else "").lines()[164..] == [
      `{"step":165,"action":"correct","id":"close1_delta-studio","account":"delta-studio","type":"corrected","seats":"14"}`,
      `{"step":166,"action":"correct","id":"close1_indigo-freight","account":"indigo-freight","type":"corrected","state":"canceled"}`,
      `{"step":167,"action":"correct","id":"close1_juniper-works","account":"juniper-works","type":"corrected","state":"canceled"}`,
      `{"step":168,"action":"correct","id":"close1_willow-studio","account":"willow-studio","type":"corrected","seats":"25"}`,
    ]
}

test "no closing correction is offered while a failure is undecided" {
  tab = open_lines(revived)
  tab.click("Open {each("e2", "e3")} of acme")
  tab.click("Drop")
  expect refusal(tab) == ["It can't have a closing correction until every failure is decided."]
  tab.click("Repair list")
  expect not tab.is_visible("Close them all…")
}

test "once she goes against the advice the account is hers, and she may leave a value out" {
  set_time_limit(120s)
  tab = open_lines(revived)
  take_all(tab)
  expect preview_all(tab) == ["1", "0", "0"]
  tab.click("Close them")
  expect steps(tab) == replay_and_cancel and figures(tab) == ["0", "1", "0"]
  tab.click("e3")
  tab.click("Drop")
  expect tab.is_visible(removal) and steps(tab) == []
  tab.click("Undo")
  expect steps(tab) == replay_and_cancel
  tab.click("e3")
  tab.click("Drop")
  expect leaves_acme(tab)
  tab.click(offer)
  expect tab.texts(css(".closing label")) == ["Status: Canceled", "Plan: Team"]
  tab.click("Plan: Team")
  expect tab.texts(css(".after dd")) == ["Canceled", "Starter", "5", "4 Feb 2027"]
  tab.click("Add it")
  expect refusal(tab) == ["You left the plan out of its closing correction."]
  expect steps(tab) == ["1 | Closing | acme | Correction: canceled | close1_acme"]
  expect sheet(tab) == ["acme,plan,Starter,Team"]
}

test "a customer who came back is made live, with no mark" {
  tab = open_lines(locked_out)
  tab.click("Drop")
  expect preview_all(tab) == ["0", "1", "0"]
  tab.click("Close them")
  expect steps(tab) == ["1 | Closing | acme | Correction: active | close1_acme"]
  expect figures(tab) == ["0", "1", "0"] and tab.count(css(".steps .alert")) == 0
}

test "a tie with the cancellation leaves the status alone, and the page says why" {
  tab = open_lines(
    twice + [
      "e3,2027-01-05T10:00:00Z,acme,canceled,ok,,,",
      "e4,2027-01-05T10:00:00Z,acme,upgraded,failed,Team,,",
    ]
  )
  take_all(tab)
  expect preview_all(tab) == ["0", "0", "0"]
  tab.click("Close them")
  expect refusal(tab) == [no_comeback]
  expect steps(tab) == [
    "1 | Substitute | acme | Correction: Team | fix1_e4",
    "2 | Closing | acme | Correction: 8 seats | close1_acme",
  ]
  expect sheet(tab) == ["acme,status,Canceled,Active"]
}

test "an account that was renewed after canceling is hers to close, and isn't revived" {
  (button, status, verdict) =
    each(("Drop", "Active", "Repaired"), ("Replay", "Canceled", "Differs in status"))
  tab = open_lines(
    twice + [
      "e3,2027-01-03T10:00:00Z,acme,canceled,failed,,,",
      "e4,2027-01-04T09:00:00Z,acme,renewed,ok,,,2027-02-04",
    ]
  )
  tab.click(button)
  expect leaves_acme(tab)
  tab.click(offer)
  expect tab.count(css(".closing .caution")) == 1
    and tab.texts(css(".closing label")) == ["Seats: 8"]
  tab.click("Add it")
  expect steps(tab).last()?.ends_with("Closing | acme | Correction: 8 seats | close1_acme")
    else false
  tab.click("close1_acme")
  expect tab.texts(css(".states section:nth-child(2) dd")) == [status, "Starter", "8", "4 Feb 2027"]
  expect tab.texts(css(".states .verdict")) == [verdict]
}
