import test_tabs { BrowserTab, css, open_tab }
import ./helpers { compare, open_log, paste_log, progress, small_log, take_all }

with test_tabs

test "the figures follow each decision" {
  tab = open_log()
  expect tab.texts(css(".tally li")) == ["2 accounts already right", "0 repaired", "3 still differ"]
  tab.click("Drop")
  expect progress(tab) == ["1 of 5", "2", "0", "3"]
  tab.click("Substitute")
  expect progress(tab) == ["1 of 5", "2", "1", "2"]
  tab.click("Open d2 of dune")
  tab.click("Replay")
  expect progress(tab) == ["2 of 5", "1", "1", "3"]
}

test "all the advice is previewed before it's taken, and leaves her own decisions" {
  tab = open_log()
  tab.click("Drop")
  tab.click("Take all the advice…")
  expect tab.texts(css(".preview dd")) == ["2", "2", "0"]
  expect tab.texts(css(".preview .tally strong")) == ["2", "1", "2"]
  tab.click("Not now")
  expect progress(tab) == ["1 of 5", "2", "0", "3"]
  take_all(tab)
  expect progress(tab) == ["5 of 5", "2", "1", "2"]
  expect tab.texts(css(".failure .badge")) == ["Drop", "Replay", "Drop", "Drop", "Replay"]
}

test "undo takes back one step at a time, and a repeated click isn't a step" {
  tab = open_log()
  tab.double_click("Drop")
  take_all(tab)
  tab.click("Undo")
  expect progress(tab)[0] == "1 of 5"
  tab.click("Undo")
  expect progress(tab)[0] == "0 of 5" and tab.is_disabled("Undo")
  tab.click("Redo")
  expect tab.count(css(".drop.chosen")) == 1
}

test "undo can't carry decisions over to another log" {
  tab = open_log()
  tab.click("Drop")
  tab.click("Clear decision")
  compare(tab, small_log.replace("acme", "apex"))
  expect tab.is_disabled("Undo")
}

test "two tabs share their decisions, and neither can undo the other's" {
  first = open_log()
  second = open_tab("/")
  first.click("Substitute")
  second.click("Open b2 of birch")
  second.click("Replay")
  expect progress(first)[0] == "2 of 5" and progress(second)[0] == "2 of 5"
  expect first.is_disabled("Undo")
}

test "a revival isn't confirmed for a log that another tab has replaced meanwhile" {
  first = open_log()
  second = open_tab("/")
  first.click("Replay")
  compare(second, small_log.replace("acme", "apex"))
  first.click("Revive it anyway")
  expect progress(first)[0] == "0 of 5"
}

test "the work goes on when the browser has no room to save it" {
  tab = open_tab("/")
  tab.set_storage_full(true)
  compare(tab, small_log)
  tab.click("Substitute")
  tab.click("Open b2 of birch")
  tab.click("Replay")
  expect progress(tab) == ["2 of 5", "2", "1", "2"]
}

test "a tab that missed another's save catches up, and doesn't overwrite it" {
  tab = open_log()
  tab.click("Drop")
  saved = tab.stored(:local, "work") else ""
  tab.store(:local, "work", saved.replace(`"a2"`, `"d2"`), is_heard: false)
  tab.click("Substitute")
  expect tab.texts(css(".failure:has(.badge) strong")) == ["dune"]
  expect tab.is_disabled("Undo")
}

// Another tab drops d2, and this one is asleep and doesn't hear of it.
fn miss_a_decision(tab: BrowserTab) {
  saved = tab.stored(:local, "work") else ""
  start = `"decisions":{`
  added = if saved.contains(start + "}") { `"d2":"drop"` } else { `"d2":"drop",` }
  tab.store(:local, "work", saved.replace(start, start + added), is_heard: false)
}

test "a tab that missed another's decisions asks before a new log throws them away" {
  tab = open_log()
  tab.click("Log")
  paste_log(tab, small_log.replace("acme", "apex"))
  miss_a_decision(tab)
  tab.click("Compare accounts")
  expect tab.texts(css(".counts"))
    == ["1 decision would be kept, and none lost. Starting over loses 1 decision."]
}

test "a correction that she has typed stays in its form while the tab catches up" {
  tab = open_log()
  tab.click("Edit the correction")
  tab.type("Plan", "Hers")
  miss_a_decision(tab)
  tab.click("Substitute this")
  expect tab.is_visible("Substitute this") and tab.value("Plan") == "Hers"
  tab.click("Substitute this")
  expect tab.texts(css(".substitute.chosen dd"))[1] == "Hers" and progress(tab)[0] == "2 of 5"
}

test "no button that saves can erase a decision that its tab has missed" {
  set_time_limit(5m)
  ways: List<(List<Text>, Text)> = [
    ([], "Drop"),
    (["Drop"], "Clear decision"),
    (["Drop"], "Undo"),
    (["Drop", "Undo"], "Redo"),
    (["Take all the advice…"], "Take the advice"),
    (["Repair list", "Add a closing correction for elm"], "Add it"),
    (["Repair list", "Close them all…"], "Close them"),
    (["Repair list", "Close them all…", "Close them", "close1_elm"], "Remove it"),
    (["Log"], "Compare accounts"),
    (["Log"], "Try a sample outage"),
    (["Log"], "Forget this log"),
  ]
  (before, button) = ways[each(0..ways.size)]
  tab = open_log(small_log + "\n")
  has_failed_to_save = each(false, true)
  if has_failed_to_save {
    tab.set_storage_full(true)
    tab.click("Substitute")
  }

  for step in before { tab.click(step) }

  if before == ["Log"] {
    paste_log(tab, if button == "Compare accounts" { small_log } else { " " })
  }

  tab.set_storage_full(false)
  miss_a_decision(tab)
  saved = tab.stored(:local, "work") else ""
  tab.click(button)
  expect saved.contains(`"d2":"drop"`) and tab.stored(:local, "work") == saved
}
