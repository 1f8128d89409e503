import test_tabs { css, open_tab }
import ./helpers { open_log }

with test_tabs

test "the timeline draws the advice, and then whichever choice is pointed at" {
  tab = open_log()
  tab.hover(css(".advice"))
  expect tab.texts(css(".event strong")) == ["Signup", "Upgrade", "Cancellation"]
  expect tab.texts(css(".event.marked small")) == ["4 Jan, 09:00"]
  expect tab.texts(css(".band.proper")) == ["Active", "Canceled"]
  expect tab.texts(css(".band.applied")) == ["Active", "Canceled"]
  expect tab.texts(css(".landing > *")) == ["Substitute", "Team"]
  tab.hover(css(".option.replay"))
  expect tab.texts(css(".band.applied")) == ["Active", "Canceled", "Active"]
  expect tab.attribute(css("path.arrives-replayed"), "d") == "M 100 0 C 100 80, 300 20, 300 100"
  tab.hover(css(".option.drop"))
  expect tab.count(css(".landing")) == 0
}

test "the first screen shows a revival" {
  tab = open_tab("/")
  expect tab.texts(css(".band.applied")) == ["Active", "Canceled", "Active"]
}
