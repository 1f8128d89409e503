import test_tabs { css, open_tab, role, wait }
import ./helpers { header, open_log }

with test_tabs

test "the timeline draws the advice, and then whichever choice is pointed at" {
  tab = open_log()
  tab.hover(css(".advice"))
  expect tab.texts(css(".event strong")) == ["Signup", "Upgrade", "Cancellation"]
  expect tab.texts(css(".event.marked small")) == ["4 Jan, 09:00"]
  expect tab.texts(css(".band.proper")) == ["Active", "Canceled"]
  expect tab.texts(css(".band.applied")) == ["Active", "Canceled"]
  expect tab.texts(css(".landing > *")) == ["Substitute", "Team"]
  tab.hover(css(".option.replay"))
  expect tab.texts(css(".band.applied")) == ["Active", "Canceled", "Active"]
  expect tab.attribute(css("path.arrives-replayed"), "d") == "M 100 0 C 100 80, 300 20, 300 100"
  tab.hover(css(".option.drop"))
  expect tab.count(css(".landing")) == 0
}

test "the first screen shows a revival" {
  tab = open_tab("/")
  expect tab.texts(css(".band.applied")) == ["Active", "Canceled", "Active"]
}

test "the timeline keeps to her choice once it's made" {
  tab = open_log()
  tab.press_in("Next failure", "d")
  tab.hover(css(".advice"))
  expect tab.has_text(css(".caption"), "“Drop”") and tab.count(css(".landing")) == 0
}

test "each status has its color, and only an event that never succeeded is marked as failed" {
  tab = open_log("""
    {header}
    a,2027-01-01,acme,created,failed
    a,2027-01-02,acme,created,ok
    b,2027-01-03,acme,payment_failed,ok
    c,2027-01-04,acme,canceled,failed
    d,2027-01-05,acme,corrected,ok,Team
    """)
  expect tab.texts(css(".proper.is-active")) == ["Active"]
  expect tab.texts(css(".proper.is-past-due")) == ["Past due"]
  expect tab.texts(css(".proper.is-canceled")) == ["Canceled"]
  expect tab.texts(css(".stub")) == ["Failed", "Left out"]
}

test "the keyboard can find out an event's id and all that it wrote" {
  tab = open_log()
  tab.focus("Timeline of acme")
  tab.press("tab")
  wait(1s)
  expect tab.texts(role(:tooltip)) == ["a1 · Signup: Starter, 5 seats, paid to 4 Jan 2027"]
}
