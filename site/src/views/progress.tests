import test_tabs { css }
import ./helpers { compare, open_log, progress, small_log, take_all }

with test_tabs

test "the figures follow each decision" {
  tab = open_log()
  expect tab.texts(css(".tally li")) == ["2 accounts already right", "0 repaired", "3 still differ"]
  tab.click("Drop")
  expect progress(tab) == ["1 of 5", "2", "0", "3"]
  tab.click("Substitute")
  expect progress(tab) == ["1 of 5", "2", "1", "2"]
  tab.click("Open d2 of dune")
  tab.click("Replay")
  expect progress(tab) == ["2 of 5", "1", "1", "3"]
}

test "all the advice is previewed before it's taken, and leaves her own decisions" {
  tab = open_log()
  tab.click("Drop")
  tab.click("Take all the advice…")
  expect tab.texts(css(".preview dd")) == ["2", "2", "0"]
  expect tab.texts(css(".preview .tally strong")) == ["2", "1", "2"]
  tab.click("Not now")
  expect progress(tab) == ["1 of 5", "2", "0", "3"]
  take_all(tab)
  expect progress(tab) == ["5 of 5", "2", "1", "2"]
  expect tab.texts(css(".failure .badge")) == ["Drop", "Replay", "Drop", "Drop", "Replay"]
}

test "undo takes back one step at a time, and a repeated click isn't a step" {
  tab = open_log()
  tab.double_click("Drop")
  take_all(tab)
  tab.click("Undo")
  expect progress(tab)[0] == "1 of 5"
  tab.click("Undo")
  expect progress(tab)[0] == "0 of 5" and tab.is_disabled("Undo")
  tab.click("Redo")
  expect tab.count(css(".drop.chosen")) == 1
}

test "undo can't carry decisions over to another log" {
  tab = open_log()
  tab.click("Drop")
  tab.click("Clear decision")
  compare(tab, small_log.replace("acme", "apex"))
  expect tab.is_disabled("Undo")
}
