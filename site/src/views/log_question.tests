// Keeping her decisions when she pastes a newer log, from the page.
import test_tabs { BrowserTab, css, open_tab }
import ./helpers {
  close, compare, figures, log_of, one_each, open_lines, open_log, open_varied_decided, progress,
  question, signup, steps, substitute_two_seats, take_all, varied, varied_list, varied_with_dune,
}
import ../log/sample { sample_log }

with test_tabs

const all_kept: List<Text> = ["4 decisions would be kept, and none lost"]

test "her decisions are kept beside a new failure, are saved, and can be changed" {
  tab = open_varied_decided()
  expect steps(tab) == varied_list and progress(tab) == ["3 of 3", "0", "1", "2"]
  compare(tab, varied_with_dune)
  expect question(tab) == all_kept and tab.count(css(".revivals, .unadvised")) == 0
  tab.click("Keep my decisions")
  for _ in 0..2 {
    expect steps(tab) == varied_list and progress(tab) == ["3 of 4", "0", "1", "3"]
    expect tab.is_disabled("Undo")
    tab.reload()
  }

  expect tab.browser_messages().is_empty()
  tab.click("Drop")
  expect steps(tab).size == 2
  tab.click("Undo")
  expect steps(tab) == varied_list and tab.is_disabled("Undo")
}

test "canceling leaves the old log and her text, and starting over keeps nothing" {
  set_time_limit(120s)
  tab = open_varied_decided()
  compare(tab, varied_with_dune)
  expect tab.texts(css("dialog footer button")) == ["Cancel", "Start over", "Keep my decisions"]
  if each(true, false) { tab.click("Cancel") } else { tab.press("escape") }
  expect steps(tab) == varied_list and progress(tab) == ["3 of 3", "0", "1", "2"]
  tab.click("Log")
  expect tab.value("Event log") == varied_with_dune
  tab.click("Compare accounts")
  tab.click("Start over")
  expect steps(tab) == [] and progress(tab) == ["0 of 4", "0", "0", "4"]
}

fn json_line(line: Str) -> Text {
  names = ["id", "time", "account", "type", "result", "plan", "seats", "paid_through"]
  var members = List<Text>()
  for position, cell in line.split(',').list() {
    if not cell.is_empty() { members.push("\"{names[position]}\":\"{cell}\"") }
  }

  "\{{members.join(",")}}"
}

test "decisions are kept though an event failed again, or the log is written another way" {
  set_time_limit(120s)
  tab = open_varied_decided()
  again: List<Text> = [
    "e2,2027-01-06T09:00:00Z,acme,upgraded,failed,Team,,",
    "e4,2027-01-06T10:00:00Z,acme,renewed,ok,,,2027-02-04",
  ]
  compare(tab, each(log_of(varied + again), varied.reversed().map(it => json_line(it)).join("\n")))
  expect question(tab) == all_kept
  tab.click("Keep my decisions")
  expect steps(tab) == varied_list and progress(tab) == ["3 of 3", "0", "1", "2"]
}

test "a decision whose event has gone or changed is named, and then lost" {
  tab = open_varied_decided()
  newer = log_of(varied.filter(line => not line.starts_with("b2")))
  compare(tab, newer.replace("failed,Team", "failed,Max"))
  expect question(tab) == [
    "2 decisions would be kept, and 2 lost",
    "Replay e2 | Its event has changed.",
    "Drop b2 | Its event has gone.",
  ]
  tab.click("Keep my decisions")
  expect progress(tab) == ["1 of 2", "1", "1", "1"]
  expect steps(tab) == [
    "1 | Substitute | acme | Correction: 9 seats | fix1_e3",
    "2 | Closing | cora | Correction: 5 seats | close1_cora",
  ]
}

test "a closing correction is lost to a new failure, and deciding that doesn't bring it back" {
  tab = open_varied_decided()
  compare(tab, log_of(varied + ["c3,2027-01-06T09:00:00Z,cora,upgraded,failed,Max,,"]))
  expect question(tab) == [
    "3 decisions would be kept, and 1 lost",
    "Closing correction for cora | Its account has an undecided failure.",
  ]
  tab.click("Keep my decisions")
  expect steps(tab) == varied_list[..2] and progress(tab) == ["3 of 4", "0", "0", "3"]
  tab.click("Queue")
  tab.click("Open c3 of cora")
  tab.click("Replay")
  expect steps(tab) == varied_list[..2] + ["3 | Replay | cora | Upgrade: Max | c3"]
}

test "a kept closing correction sets the new proper status, even if that's the opposite" {
  log: List<Text> = [
    signup,
    "e2,2027-01-03T09:00:00Z,acme,upgraded,failed,Team,,",
    "e3,2027-01-04T09:00:00Z,acme,canceled,ok,,,",
    "e2,2027-01-05T09:00:00Z,acme,upgraded,ok,Team,,",
  ]
  tab = open_log(log_of(log))
  tab.click("Drop")
  close(tab, "acme")
  expect steps(tab) == ["1 | Closing | acme | Correction: canceled | close1_acme"]
  since: List<Text> = [
    "e4,2027-01-06T09:00:00Z,acme,reactivated,ok,,,",
    "e3,2027-01-07T09:00:00Z,acme,canceled,ok,,,",
  ]
  compare(tab, log_of(log + since))
  expect question(tab) == ["2 decisions would be kept, and none lost"]
  tab.click("Keep my decisions")
  expect steps(tab) == ["1 | Closing | acme | Correction: active | close1_acme"]
  expect figures(tab) == ["0", "1", "0"]
}

fn copied_list(tab: BrowserTab) -> Text {
  tab.click("Repair list")
  tab.click("Copy")
  tab.copied() else panic("it was copied")
}

test "all of the sample's decisions are kept, and with an unrelated log she can only start over" {
  set_time_limit(120s)
  tab = open_tab("/")
  tab.click("Try a sample outage")
  take_all(tab)
  tab.click("Repair list")
  tab.click("Close them all…")
  tab.click("Close them")
  before = copied_list(tab)
  compare(tab, "{sample_log().trim()}\nn1,2027-01-08T09:00:00Z,newco,created,ok,Team,2,2027-02-08")
  expect question(tab) == ["214 decisions would be kept, and none lost"]
  tab.click("Keep my decisions")
  expect copied_list(tab) == before and before.lines().size == 168
  expect figures(tab) == ["63", "118", "0"]
  compare(tab, log_of(varied))
  expect tab.is_visible("You'll lose 214 decisions about the last one.")
  expect tab.texts(css("dialog button:not(.toast *)")) == ["Cancel", "Start over"]
}

test "once the list has run, none of its steps is kept to be sent again" {
  tab = open_varied_decided()
  ran: List<Text> = [
    "e2,2027-01-09T09:00:00Z,acme,upgraded,ok,Team,,",
    "fix1_e3,2027-01-09T09:01:00Z,acme,corrected,ok,,9,",
    "close1_cora,2027-01-09T09:02:00Z,cora,corrected,ok,,5,",
  ]
  compare(tab, log_of(varied + ran))
  expect question(tab) == [
    "1 decision would be kept, and 3 lost",
    "Replay e2 | Its event has succeeded.",
    "Substitute e3 | Its correction has already run.",
    "Closing correction for cora | Its account no longer differs.",
  ]
  tab.click("Keep my decisions")
  expect steps(tab) == [] and progress(tab) == ["1 of 3", "1", "0", "2"]
}

test "she's warned of a replay that would now revive, which is then marked and not advised" {
  tab = open_varied_decided()
  compare(tab, log_of(varied + ["e4,2027-01-06T10:00:00Z,acme,canceled,ok,,,"]))
  expect question(tab) == all_kept
  expect tab.texts(css(".revivals")) == [
    "With this log, 1 kept decision would revive a canceled subscription, "
      + "which could be billed again. Check e2 in the queue.",
  ]
  expect tab.count(css(".unadvised")) == 0
  tab.click("Keep my decisions")
  expect tab.count(css(".replay.chosen")) == 1 and tab.count(css(".substitute.advised")) == 1
  tab.click("Repair list")
  expect tab.texts(css("tbody .badge")) == ["Replay", "Revives", "Substitute", "Closing"]
}

const seats_went_through = "e2,2027-01-07T09:00:00Z,acme,seats_changed,ok,,+2,"

test "a substitute is lost once its event succeeds, and advice that has gone stale is named" {
  tab = open_log(log_of(one_each))
  substitute_two_seats(tab)
  take_all(tab)
  came_back = "b3,2027-01-07T10:00:00Z,bolt,reactivated,ok,,,"
  compare(tab, log_of(one_each + [seats_went_through, came_back]))
  expect question(tab)
    == ["2 decisions would be kept, and 1 lost", "Substitute e2 | Its event has succeeded."]
  expect tab.texts(css(".unadvised"))
    == ["With this log, 1 kept decision is no longer advised: Replay b2."]
  tab.click("Keep my decisions")
  expect tab.texts(css(".now dd"))[2] == "7" and progress(tab) == ["2 of 3", "1", "1", "1"]
  expect steps(tab) == [
    "1 | Replay | bolt | Cancellation | b2",
    "2 | Replay | cora | Renewal: paid to 6 Feb 2027 | c2",
  ]
}

test "she's told why a substitute is lost even if it was her only decision" {
  tab = open_log(log_of(one_each))
  substitute_two_seats(tab)
  compare(tab, log_of(one_each + [seats_went_through]))
  expect tab.is_visible(
    "You'll lose 1 decision about the last one. A substitute is lost once its event has succeeded, as e2 has."
  )
  expect tab.texts(css("dialog button:not(.toast *)")) == ["Cancel", "Start over"]
}

test "if nothing can be kept, each substitute whose event has succeeded is named" {
  failures: List<Text> = [
    "e2,2027-01-04T09:00:00Z,acme,seats_changed,failed,,+2,",
    "e3,2027-01-04T10:00:00Z,acme,upgraded,failed,Team,,",
  ]
  tab = open_lines(failures)
  for id in ["e2", "e3"] {
    tab.click("Open {id} of acme")
    tab.click("Substitute")
  }

  successes = failures.map(line => line.replace("01-04", "01-05").replace("failed", "ok"))
  compare(tab, log_of([signup] + failures + successes))
  expect tab.is_visible(
    "You'll lose 2 decisions about the last one. "
      + "A substitute is lost once its event has succeeded, as e2 and e3 have."
  )
  expect tab.texts(css("dialog button:not(.toast *)")) == ["Cancel", "Start over"]
}

test "a replay is named if a correction that has run already makes up for it" {
  log = varied[..1] + [
    "e2,2027-01-04T09:00:00Z,acme,seats_changed,failed,,+2,",
    "e3,2027-01-04T10:00:00Z,acme,upgraded,failed,Team,+1,",
    "e4,2027-01-05T09:00:00Z,acme,upgraded,ok,Max,,",
  ]
  tab = open_log(log_of(log))
  take_all(tab)
  expect steps(tab) == [
    "1 | Replay | acme | Seat change: +2 seats | e2",
    "2 | Substitute | acme | Correction: 8 seats | fix1_e3",
  ]
  ran: List<Text> = [
    "e2,2027-01-06T09:00:00Z,acme,seats_changed,failed,,+2,",
    "fix1_e3,2027-01-06T09:01:00Z,acme,corrected,ok,,8,",
  ]
  compare(tab, log_of(log + ran))
  expect question(tab)
    == ["1 decision would be kept, and 1 lost", "Substitute e3 | Its correction has already run."]
  expect tab.texts(css(".unadvised"))
    == ["With this log, 1 kept decision is no longer advised: Replay e2."]
}
