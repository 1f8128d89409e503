import test_tabs { css }
import ./helpers { open_log }

with test_tabs

test "accounts that differ come first, with each wrong value marked" {
  tab = open_log()
  tab.click("Substitute")
  tab.click("Accounts")
  expect tab.texts(css("tbody .link")) == ["birch", "elm", "acme", "cedar", "dune"]
  expect tab.texts(css("tbody .badge"))
    == ["Still differs", "Still differs", "Repaired", "Already right", "Already right"]
  expect tab.texts(css("tbody tr:nth-child(3) .summary")) == [
    "Canceled · Starter · 5 seats · 4 Jan 2027",
    "Canceled · Team · 5 seats · 4 Jan 2027",
    "Canceled · Team · 5 seats · 4 Jan 2027",
  ]
  expect tab.texts(css("tbody tr > :nth-child(4)")) == ["0", "0", "1", "0", "0"]
  expect tab.texts(css("tbody mark"))
    == ["10 seats", "4 Jan 2027", "10 seats", "4 Jan 2027", "26 seats", "26 seats", "Starter"]
}

test "an account with no failure says why it differs" {
  tab = open_log()
  tab.click("Accounts")
  tab.click("elm")
  expect tab.texts(css(".causes")) == ["e2 was applied twice."]
  expect tab.texts(css(".landing strong")) == ["Again"]
}

test "an account leads to its failures, even ones that the queue was hiding" {
  tab = open_log()
  tab.click("Would revive")
  tab.click("Accounts")
  tab.click("birch")
  tab.click("Seat change b3")
  expect tab.texts(css("h1")) == ["Seat change: +4 seats"]
}

test "an account's dialog shows it now, after the repairs and in the proper order" {
  tab = open_log()
  tab.click("Open b2 of birch")
  tab.click("Replay")
  tab.click("Accounts")
  tab.click("birch")
  expect tab.texts(css(".states dd")).chunks(4).list().map(values => values.join(" ")) == [
    "Active Starter 10 4 Jan 2027",
    "Active Starter 10 4 Feb 2027",
    "Active Starter 14 4 Feb 2027",
  ]
}
