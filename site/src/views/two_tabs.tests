// Two tabs that share one browser's storage.
import test_tabs { BrowserTab, css, open_tab }
import ./helpers {
  close, compare, dune, figures, locked_out, log_of, one_each, open_lines, open_log,
  open_varied_decided, paste_log, progress, question, signup, small_log, steps,
  substitute_two_seats, take_all, twice, varied, varied_with_dune,
}

with test_tabs

// First, both tabs save, and each hears of the other's saves.

test "two tabs share their decisions, and neither can undo the other's" {
  first = open_log()
  second = open_tab("/")
  first.click("Substitute")
  second.click("Open b2 of birch")
  second.click("Replay")
  expect progress(first)[0] == "2 of 5" and progress(second)[0] == "2 of 5"
  expect first.is_disabled("Undo")
}

test "a revival isn't confirmed for a log that another tab has replaced meanwhile" {
  first = open_log()
  second = open_tab("/")
  first.click("Replay")
  compare(second, small_log.replace("acme", "apex"))
  first.click("Revive it anyway")
  expect progress(first)[0] == "0 of 5"
}

test "a closing correction's form follows what another tab does" {
  first = open_lines(locked_out)
  first.click("Drop")
  second = open_tab("/")
  first.click("Repair list")
  first.click("Add a closing correction for acme")
  second.click("Clear decision")
  expect first.is_disabled("Add it") and first.is_visible("This account is no longer offered one.")
}

const asked_again = "Another tab changed your work while the question was open."

test "if another tab decides while the question is open, she's asked again" {
  set_time_limit(120s)
  (button, in_the_end) = each(("Keep my decisions", "2 of 4"), ("Start over", "0 of 4"))
  first = open_log(log_of(varied))
  first.click("Replay")
  second = open_tab("/")
  compare(first, varied_with_dune)
  second.click("Open b2 of bolt")
  second.click("Drop")
  first.click(button)
  expect first.is_visible(asked_again) and progress(second)[0] == "2 of 3"
  expect question(first) == ["2 decisions would be kept, and none lost"]
  first.click(button)
  expect progress(first)[0] == in_the_end and progress(second)[0] == in_the_end
  expect second.is_disabled("Undo")
}

test "decisions aren't brought back from a log that another tab has forgotten meanwhile" {
  first = open_varied_decided()
  second = open_tab("/")
  compare(first, varied_with_dune)
  second.click("Log")
  second.click("Forget this log")
  second.click("Forget it")
  first.click("Keep my decisions")
  expect first.is_visible(asked_again) and progress(first)[0] == "0 of 4"
}

// Next, one tab was asleep, and didn't hear of a save.

// Another tab drops d2, and this one is asleep and doesn't hear of it.
fn miss_a_decision(tab: BrowserTab) {
  saved = tab.stored(:local, "work") else ""
  start = `"decisions":{`
  added = if saved.contains(start + "}") { `"d2":"drop"` } else { `"d2":"drop",` }
  tab.store(:local, "work", saved.replace(start, start + added), is_heard: false)
}

test "a tab that missed another's save catches up, and doesn't overwrite it" {
  tab = open_log()
  tab.click("Drop")
  saved = tab.stored(:local, "work") else ""
  tab.store(:local, "work", saved.replace(`"a2"`, `"d2"`), is_heard: false)
  tab.click("Substitute")
  expect tab.texts(css(".failure:has(.badge) strong")) == ["dune"]
  expect tab.is_disabled("Undo")
}

test "a tab that missed another's decisions asks before a new log throws them away" {
  tab = open_log()
  tab.click("Log")
  paste_log(tab, small_log.replace("acme", "apex"))
  miss_a_decision(tab)
  tab.click("Compare accounts")
  expect tab.texts(css(".counts"))
    == ["1 decision would be kept, and none lost. Starting over loses 1 decision."]
}

test "a correction that she has typed stays in its form while the tab catches up" {
  tab = open_log()
  tab.click("Edit the correction")
  tab.type("Plan", "Hers")
  miss_a_decision(tab)
  tab.click("Substitute this")
  expect tab.is_visible("Substitute this") and tab.value("Plan") == "Hers"
  tab.click("Substitute this")
  expect tab.texts(css(".substitute.chosen dd"))[1] == "Hers" and progress(tab)[0] == "2 of 5"
}

test "a tab that missed a cleared decision catches up, and adds nothing" {
  tab = open_lines(locked_out)
  tab.click("Drop")
  tab.click("Repair list")
  tab.click("Add a closing correction for acme")
  saved = (tab.stored(:local, "work") else "").replace(`"e2":"drop"`, "")
  tab.store(:local, "work", saved, is_heard: false)
  tab.click("Add it")
  expect tab.is_disabled("Add it") and tab.stored(:local, "work") == saved
}

test "she's asked again if her tab missed a decision during the question, and had none to keep" {
  tab = open_log(log_of(varied))
  tab.click("Drop")
  compare(tab, log_of(varied).replace("acme", "apex"))
  saved = (tab.stored(:local, "work") else "").replace(`"e2":"drop"`, `"e2":"drop","b2":"drop"`)
  tab.store(:local, "work", saved, is_heard: false)
  tab.click("Start over")
  expect question(tab)
    == ["1 decision would be kept, and 1 lost", "Drop e2 | Its event has changed."]
  tab.click("Cancel")
  expect tab.stored(:local, "work") == saved
}

test "no button that saves can erase a decision that its tab has missed" {
  set_time_limit(5m)
  ways: List<(List<Text>, Text)> = [
    ([], "Drop"),
    (["Drop"], "Clear decision"),
    (["Drop"], "Undo"),
    (["Drop", "Undo"], "Redo"),
    (["Take all the advice…"], "Take the advice"),
    (["Repair list", "Add a closing correction for elm"], "Add it"),
    (["Repair list", "Close them all…"], "Close them"),
    (["Repair list", "Close them all…", "Close them", "close1_elm"], "Remove it"),
    (["Log"], "Compare accounts"),
    (["Log"], "Try a sample outage"),
    (["Log"], "Forget this log"),
  ]
  (before, button) = ways[each(0..ways.size)]
  tab = open_log(small_log + "\n")
  has_failed_to_save = each(false, true)
  if has_failed_to_save {
    tab.set_storage_full(true)
    tab.click("Substitute")
  }

  for step in before { tab.click(step) }

  if before == ["Log"] {
    paste_log(tab, if button == "Compare accounts" { small_log } else { " " })
  }

  tab.set_storage_full(false)
  miss_a_decision(tab)
  saved = tab.stored(:local, "work") else ""
  tab.click(button)
  expect saved.contains(`"d2":"drop"`) and tab.stored(:local, "work") == saved
}

// Last, one tab couldn't save, and has gone its own way.

const one_each_with_dune = log_of(one_each + [dune])

fn with_signups(count: Int) -> Text {
  log_of(
    one_each + List.filled_by(
      count,
      it => "n{it},2027-01-07T09:00:00Z,new{it},created,ok,Team,2,2027-02-07",
    )
  )
}

const not_saved = "Your changes couldn't be saved on this device."

// It substitutes for e2, and replays b2 and c2.
fn decide_in_new_tab() -> BrowserTab {
  tab = open_log(log_of(one_each))
  substitute_two_seats(tab)
  take_all(tab)
  tab
}

test "a tab whose log was too large to save asks about another's decisions" {
  set_time_limit(5m)
  first = open_log(with_signups(90_000))
  expect first.is_visible(not_saved)
  second = decide_in_new_tab()
  compare(first, one_each_with_dune)
  expect question(first) == ["3 decisions would be kept, and none lost"]
  first.click("Cancel")
  expect progress(second)[0] == "3 of 3"
  second.reload()
  expect progress(second)[0] == "3 of 3"
  first.click("Compare accounts")
  first.click("Keep my decisions")
  expect progress(first)[0] == "3 of 4" and progress(second)[0] == "3 of 4"
}

// It holds a log for which the browser has no room.
fn open_unsaved(log: Str = with_signups(1)) -> BrowserTab {
  tab = open_tab("/")
  tab.set_storage_full(true)
  compare(tab, log)
  tab
}

// Only after these is there room again.
fn decide_unsaved(tab: BrowserTab, choices: [(Text, Text)]) {
  for (failure, button) in choices {
    tab.click("Open {failure}")
    tab.click(button)
  }

  tab.set_storage_full(false)
}

test "each decision from either tab is kept or counted as lost, and a shared one counts once" {
  zeta = "z1,2027-01-06T10:00:00Z,zeta,canceled,failed,,,"
  first = open_unsaved("{one_each_with_dune}\n{zeta}")
  decide_unsaved(first, [
    ("b2 of bolt", "Drop"), ("c2 of cora", "Replay"), ("d1 of dune", "Replay"),
    ("z1 of zeta", "Drop"),
  ])
  second = decide_in_new_tab()
  compare(first, one_each_with_dune)
  expect question(first) == [
    "4 decisions would be kept, and 2 lost",
    "Drop z1 | Its event has gone.",
    "Replay b2, in the other tab | This tab has its own decision for it.",
  ]
  expect first.has_text(css(".counts"), "Starting over loses 6 decisions.")
  expect first.is_visible("That includes what you've decided in another tab.")
  first.click("Keep my decisions")
  for tab in [first, second] {
    expect progress(tab)[0] == "4 of 4"
    expect steps(tab).map(step => "{step.cut_last(' ').1 else ""}") == ["fix1_e2", "c2", "d1"]
  }

  first.reload()
  expect first.browser_messages().is_empty()
}

test "a tab that couldn't save doesn't save over another's, and comparing again keeps both" {
  first = open_unsaved(one_each_with_dune)
  first.set_storage_full(false)
  second = decide_in_new_tab()
  first.click("Open d1 of dune")
  first.click("Replay")
  expect first.has_text(css(".held-back"), "This tab isn't saving")
  expect progress(first)[0] == "1 of 4" and progress(second)[0] == "3 of 3"
  first.click("Log")
  first.click("Compare accounts")
  expect question(first) == ["4 decisions would be kept, and none lost"]
  first.click("Keep my decisions")
  expect progress(first)[0] == "4 of 4" and progress(second)[0] == "4 of 4"
  expect first.count(css(".held-back")) == 0
}

test "the other tab's choices are weighed against its own log, and get the same warnings" {
  first = open_unsaved(log_of(one_each[..3]))
  first.set_storage_full(false)
  _ = decide_in_new_tab()
  since: List<Text> = [
    "e2,2027-01-07T09:00:00Z,acme,seats_changed,ok,,+2,",
    "b3,2027-01-07T10:00:00Z,bolt,reactivated,ok,,,",
    "c3,2027-01-07T11:00:00Z,cora,canceled,ok,,,",
  ]
  compare(first, log_of(one_each + since))
  expect question(first)
    == ["2 decisions would be kept, and 1 lost", "Substitute e2 | Its event has succeeded."]
  expect first.has_text(css(".revivals"), "Check c2 in the queue.")
  expect first.has_text(css(".unadvised"), "no longer advised: Replay b2.")
}

test "a tab that couldn't save asks again if the other decides while the question is open" {
  first = open_unsaved()
  first.set_storage_full(false)
  second = decide_in_new_tab()
  compare(first, one_each_with_dune)
  second.click("Clear decision")
  first.click("Start over")
  expect question(first) == ["2 decisions would be kept, and none lost"]
  expect progress(second)[0] == "2 of 3"
  first.click("Start over")
  expect progress(first)[0] == "0 of 4" and progress(second)[0] == "0 of 4"
}

test "she's told of the other tab's decisions if none can be kept, or if she forgets the log" {
  first = open_unsaved()
  first.set_storage_full(false)
  second = decide_in_new_tab()
  compare(first, log_of(one_each[..3]))
  note = "That includes what you've decided in another tab."
  expect first.is_visible("You'll lose 3 decisions about the last one. {note}")
  first.click("Cancel")
  first.click("Forget this log")
  expect first.is_visible("The log and your decisions will be erased from this browser. {note}")
  expect progress(second)[0] == "3 of 3"
}

test "undo and redo work in a tab that isn't saving, and leave the other's decision alone" {
  set_time_limit(120s)
  first = open_unsaved(log_of(one_each))
  first.set_storage_full(false)
  second = open_log(log_of(one_each))
  second.click("Replay")
  first.click("Open b2 of bolt")
  for (button, decided) in [("Drop", "1 of 3"), ("Undo", "0 of 3"), ("Redo", "1 of 3")] {
    first.click(button)
    expect progress(first)[0] == decided
    expect first.has_text(css(".held-back"), "This tab isn't saving")
  }

  second.reload()
  expect progress(second)[0] == "1 of 3"
  expect steps(second) == ["1 | Replay | acme | Seat change: +2 seats | e2"]
  compare(first, log_of(one_each))
  expect question(first) == ["2 decisions would be kept, and none lost"]
  first.click("Keep my decisions")
  expect progress(first)[0] == "2 of 3" and first.count(css(".held-back")) == 0
}

test "where two tabs have closed one account differently, the other's is named as lost" {
  set_time_limit(120s)
  log = log_of([signup] + twice + ["e3,2027-01-03T09:00:00Z,acme,upgraded,failed,Team,,"])
  first = open_unsaved(log)
  first.click("Drop")
  first.click("Repair list")
  first.click("Add a closing correction for acme")
  first.click("Plan: Team")
  first.click("Add it")
  first.set_storage_full(false)
  second = open_log(log)
  second.click("Drop")
  close(second, "acme")
  compare(first, log)
  expect question(first) == [
    "2 decisions would be kept, and 1 lost",
    "Closing correction for acme, in the other tab | This tab has its own decision for it.",
  ]
  first.click("Keep my decisions")
  for tab in [first, second] {
    expect steps(tab) == ["1 | Closing | acme | Correction: 8 seats | close1_acme"]
    expect figures(tab) == ["0", "0", "1"]
  }
}
