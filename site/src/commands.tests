import test_tabs { BrowserTab, css }
import ./views/helpers { open_log }

with test_tabs

fn decided(tab: BrowserTab) -> List<Text> { tab.texts(css(".failure .badge")) }

test "the queue can be worked from the keyboard" {
  tab = open_log()
  tab.click("Undecided")
  for key in ["a", "a", "a"] { tab.press(key) }
  expect tab.texts(css(".failure strong")) == ["dune", "birch"]
  tab.click("All")
  for key in ["j", "j", "j", "j", "j", "s", "k", "d"] { tab.press(key) }
  expect decided(tab) == ["Substitute", "Replay", "Drop", "Drop", "Substitute"]
  tab.press("ctrl+z")
  expect decided(tab) == ["Substitute", "Replay", "Drop", "Substitute"]
}

test "a key can't replay what has succeeded, or revive without asking" {
  tab = open_log()
  tab.press("r")
  expect tab.is_visible("Revive a canceled subscription?")
  tab.press("escape")
  for key in ["j", "j", "r", "s"] { tab.press(key) }
  expect tab.texts(css("h1")) == ["Seat change: +2 seats"] and decided(tab).is_empty()
}

test "typing, or another screen, decides nothing" {
  tab = open_log()
  tab.type("Search the queue", "dars")
  tab.click("Show them all")
  tab.click("Edit the correction")
  tab.press_in("Discard", "d")
  tab.click("Discard")
  tab.click("Accounts")
  tab.press("d")
  tab.press("?")
  expect tab.is_visible("Take the advice and go on")
  tab.press("escape")
  expect tab.texts(css(".decided strong")) == ["0 of 5"]
}
