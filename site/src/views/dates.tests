// Times that are only a date, and dates that are written as a time.
import test_tabs { BrowserTab, css }
import ./helpers { download, open_lines, standing, steps, take_all }

with test_tabs

fn open_upgrade(upgraded: Str, canceled: Str) -> BrowserTab {
  open_lines(["e2,{upgraded},acme,upgraded,failed,Team,,", "e3,{canceled},acme,canceled,ok,,,"])
}

test "a cancellation with only a date isn't revived by the advice for a failure of that day" {
  tab = open_upgrade(each("2027-01-05T09:30:00Z", "2027-01-05T23:59:59.999Z"), "2027-01-05")
  expect tab.texts(css(".advice")) == [
    "Substitute a correction. A replay would revive a subscription that e3 canceled the same day.",
  ]
  tab.click("Substitute")
  expect standing(tab) == ["Canceled", "Canceled", "Active", "Still differs"]
  expect steps(tab) == ["1 | Substitute | acme | Correction: Team | fix1_e2"]
  expect tab.texts(css(".leftovers li > *")) == [
    "acme",
    "Status: Canceled, should be Active",
    "e2 is on the same day as a cancellation, so check which came first.",
    "It can't have a closing correction. "
      + "The status is left alone, since the log doesn't show that the customer came back. "
      + "That takes a signup, reactivation or change of plan that wasn't canceled later.",
  ]
}

test "a replay from the day of a cancellation with only a date asks first, and is marked" {
  tab = open_upgrade("2027-01-05T09:30:00Z", "2027-01-05")
  tab.click("Replay")
  expect tab.count(css(".chosen")) == 0
  tab.click("Revive it anyway")
  tab.click("Repair list")
  expect tab.texts(css("tbody .badge")) == ["Replay", "Revives"]
}

test "a replay is advised the day after a cancellation, or if its midnight is written out" {
  (upgraded, canceled) =
    each(("2027-01-06T00:00:00Z", "2027-01-05"), ("2027-01-05T09:30:00Z", "2027-01-05T00:00:00Z"))
  tab = open_upgrade(upgraded, canceled)
  expect tab.count(css(".replay.advised")) == 1
  tab.click("Replay")
  expect standing(tab) == ["Canceled", "Active", "Active", "Repaired"]
  tab.click("Repair list")
  expect tab.texts(css("tbody .badge")) == ["Replay"]
}

test "a paid-through time goes by its UTC day" {
  tab = open_lines(["e2,2027-01-04T09:00:00Z,acme,renewed,failed,,,2027-02-04T00:00:00+01:00"])
  take_all(tab)
  expect download(tab) == [
    `{"step":1,"action":"replay","id":"e2","account":"acme","type":"renewed","paid_through":"2027-02-03"}`,
  ]
}
