// A tab that couldn't save, beside one that could.
import test_tabs { BrowserTab, css, open_tab }
import ./helpers {
  compare, log_of, one_each, open_log, progress, question, steps, substitute_two_seats, take_all,
}

with test_tabs

const with_dune =
  log_of(one_each + ["d1,2027-01-06T09:00:00Z,dune,created,failed,Team,2,2027-02-06"])

fn with_signups(count: Int) -> Text {
  log_of(
    one_each + List.filled_by(
      count,
      it => "n{it},2027-01-07T09:00:00Z,new{it},created,ok,Team,2,2027-02-07",
    )
  )
}

const not_saved = "Your changes couldn't be saved on this device."

// It substitutes for e2, and replays b2 and c2.
fn decide_in_new_tab() -> BrowserTab {
  tab = open_log(log_of(one_each))
  substitute_two_seats(tab)
  take_all(tab)
  tab
}

test "a tab whose log was too large to save asks about another's decisions" {
  set_time_limit(5m)
  first = open_log(with_signups(90_000))
  expect first.is_visible(not_saved)
  second = decide_in_new_tab()
  compare(first, with_dune)
  expect question(first) == ["3 decisions would be kept, and none lost"]
  first.click("Cancel")
  expect progress(second)[0] == "3 of 3"
  second.reload()
  expect progress(second)[0] == "3 of 3"
  first.click("Compare accounts")
  first.click("Keep my decisions")
  expect progress(first)[0] == "3 of 4" and progress(second)[0] == "3 of 4"
}

// It holds a log for which the browser has no room.
fn open_unsaved(log: Str = with_signups(1)) -> BrowserTab {
  tab = open_tab("/")
  tab.set_storage_full(true)
  compare(tab, log)
  tab
}

// Only after these is there room again.
fn decide_unsaved(tab: BrowserTab, choices: [(Text, Text)]) {
  for (failure, button) in choices {
    tab.click("Open {failure}")
    tab.click(button)
  }

  tab.set_storage_full(false)
}

test "each decision from either tab is kept or counted as lost, and a shared one counts once" {
  zeta = "z1,2027-01-06T10:00:00Z,zeta,canceled,failed,,,"
  first = open_unsaved("{with_dune}\n{zeta}")
  decide_unsaved(first, [
    ("b2 of bolt", "Drop"), ("c2 of cora", "Replay"), ("d1 of dune", "Replay"),
    ("z1 of zeta", "Drop"),
  ])
  second = decide_in_new_tab()
  compare(first, with_dune)
  expect question(first) == [
    "4 decisions would be kept, and 2 lost",
    "Drop z1 | Its event has gone.",
    "Replay b2, in the other tab | This tab has its own decision for it.",
  ]
  expect first.has_text(css(".counts"), "Starting over loses 6 decisions.")
  expect first.is_visible("That includes what you've decided in another tab.")
  first.click("Keep my decisions")
  for tab in [first, second] {
    expect progress(tab)[0] == "4 of 4"
    expect steps(tab).map(step => "{step.cut_last(' ').1 else ""}") == ["fix1_e2", "c2", "d1"]
  }

  first.reload()
  expect first.browser_messages().is_empty()
}

test "a decision in such a tab isn't saved over the other's, and comparing again keeps both" {
  first = open_unsaved(with_dune)
  first.set_storage_full(false)
  second = decide_in_new_tab()
  first.click("Open d1 of dune")
  first.click("Replay")
  expect first.has_text(css(".held-back"), "This tab isn't saving")
  expect progress(first)[0] == "1 of 4" and progress(second)[0] == "3 of 3"
  first.click("Log")
  first.click("Compare accounts")
  expect question(first) == ["4 decisions would be kept, and none lost"]
  first.click("Keep my decisions")
  expect progress(first)[0] == "4 of 4" and progress(second)[0] == "4 of 4"
  expect first.count(css(".held-back")) == 0
}

test "the other tab's choices are weighed against its own log, and get the same warnings" {
  first = open_unsaved(log_of(one_each[..3]))
  first.set_storage_full(false)
  _ = decide_in_new_tab()
  since: List<Text> = [
    "e2,2027-01-07T09:00:00Z,acme,seats_changed,ok,,+2,",
    "b3,2027-01-07T10:00:00Z,bolt,reactivated,ok,,,",
    "c3,2027-01-07T11:00:00Z,cora,canceled,ok,,,",
  ]
  compare(first, log_of(one_each + since))
  expect question(first)
    == ["2 decisions would be kept, and 1 lost", "Substitute e2 | Its event has succeeded."]
  expect first.has_text(css(".revivals"), "Check c2 in the queue.")
  expect first.has_text(css(".unadvised"), "no longer advised: Replay b2.")
}

test "she's asked again if the other tab decides while the question is open" {
  first = open_unsaved()
  first.set_storage_full(false)
  second = decide_in_new_tab()
  compare(first, with_dune)
  second.click("Clear decision")
  first.click("Start over")
  expect question(first) == ["2 decisions would be kept, and none lost"]
  expect progress(second)[0] == "2 of 3"
  first.click("Start over")
  expect progress(first)[0] == "0 of 4" and progress(second)[0] == "0 of 4"
}

test "she's told of the other tab's decisions if none can be kept, or if she forgets the log" {
  first = open_unsaved()
  first.set_storage_full(false)
  second = decide_in_new_tab()
  compare(first, log_of(one_each[..3]))
  note = "That includes what you've decided in another tab."
  expect first.is_visible("You'll lose 3 decisions about the last one. {note}")
  first.click("Cancel")
  first.click("Forget this log")
  expect first.is_visible("The log and your decisions will be erased from this browser. {note}")
  expect progress(second)[0] == "3 of 3"
}

test "a decision that she has cleared doesn't come back just because that wasn't saved" {
  tab = open_log(log_of(one_each))
  tab.click("Replay")
  tab.set_storage_full(true)
  tab.click("Clear decision")
  tab.set_storage_full(false)
  compare(tab, with_dune)
  expect progress(tab)[0] == "0 of 4"
}
