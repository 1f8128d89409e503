// A tab that's on its own, in a browser that has no room to save. For two, see two_tabs.tests.
import test_tabs { open_tab }
import ./helpers {
  compare, dune, log_of, one_each, open_log, open_varied_decided, progress, small_log, steps,
  varied_list, varied_with_dune,
}

with test_tabs

test "the work goes on when the browser has no room to save it" {
  tab = open_tab("/")
  tab.set_storage_full(true)
  compare(tab, small_log)
  tab.click("Substitute")
  tab.click("Open b2 of birch")
  tab.click("Replay")
  expect progress(tab) == ["2 of 5", "2", "1", "2"]
}

test "decisions are kept for a newer log even if the browser has no room to save them" {
  tab = open_varied_decided()
  tab.set_storage_full(true)
  compare(tab, varied_with_dune)
  tab.click("Keep my decisions")
  expect steps(tab) == varied_list and progress(tab)[0] == "3 of 4"
}

test "a decision that she has cleared doesn't come back just because that wasn't saved" {
  tab = open_log(log_of(one_each))
  tab.click("Replay")
  tab.set_storage_full(true)
  tab.click("Clear decision")
  tab.set_storage_full(false)
  compare(tab, log_of(one_each + [dune]))
  expect progress(tab)[0] == "0 of 4"
}

test "once there's room again, the next decision saves the one that didn't fit too" {
  tab = open_log(log_of(one_each))
  tab.set_storage_full(true)
  tab.click("Replay")
  tab.set_storage_full(false)
  tab.click("Open b2 of bolt")
  tab.click("Drop")
  tab.reload()
  expect tab.browser_messages().is_empty() and progress(tab)[0] == "2 of 3"
  expect steps(tab) == ["1 | Replay | acme | Seat change: +2 seats | e2"]
}
