import test_tabs { BrowserTab, css }
import ./helpers { open_log }

with test_tabs

fn result(tab: BrowserTab) -> List<Text> { tab.texts(css(".result dd, .result .verdict")) }

test "her own correction is previewed as she types, and replaces the advised one" {
  tab = open_log()
  tab.click("Edit the correction")
  expect tab.value("Plan") == "Team"
  expect result(tab) == ["Canceled", "Team", "5", "4 Jan 2027", "Repaired"]
  tab.type("Seats", "+2")
  tab.type("Paid through", "2027-03-01")
  expect result(tab) == ["Canceled", "Team", "7", "1 Mar 2027", "Differs in seats and paid through"]
  tab.click("Substitute this")
  expect tab.texts(css(".substitute.chosen dd")) == ["Canceled", "Team", "7", "1 Mar 2027"]
  expect tab.count(css(".substitute.advised")) == 0
  tab.click("Edit the correction")
  expect tab.value("Seats") == "+2"
}

test "a correction that's empty or can't be read isn't taken" {
  tab = open_log()
  tab.click("Edit the correction")
  tab.type("Plan", " ")
  expect tab.is_disabled("Substitute this")
  tab.type("Plan", "Team")
  tab.type("Seats", "lots")
  expect tab.is_disabled("Substitute this") and tab.has_text(css(".result"), "such as 5")
  tab.press_in("Seats", "enter")
  tab.click("Discard")
  expect tab.count(css(".chosen")) == 0
  tab.click("Edit the correction")
  expect tab.value("Seats") == ""
}

test "a correction that revives has to be confirmed, and the form waits if it isn't" {
  tab = open_log()
  tab.click("Edit the correction")
  tab.type("Status", "Active")
  tab.click("Substitute this")
  tab.click("Cancel")
  expect result(tab)[0] == "Active" and tab.count(css(".chosen")) == 0
  tab.click("Substitute this")
  tab.click("Revive it anyway")
  expect tab.texts(css(".substitute.chosen .badge")) == ["Revives"]
}

test "a correction can undo what a late retry did" {
  tab = open_log("""
    id,time,account,type,result,paid_through
    a,2027-01-04,acme,renewed,failed,2027-02-04
    b,2027-01-05,acme,canceled,ok,
    a,2027-01-06,acme,renewed,ok,2027-02-04
    """)
  tab.click("Write a correction")
  tab.click("Fill in the proper values")
  expect result(tab) == ["Canceled", "Unknown", "Unknown", "4 Feb 2027", "Repaired"]
}
