import test_tabs { BrowserTab, css, open_tab }
import ./helpers { compare, header, open_log, small_log, steps, take_all }

with test_tabs

fn finish(log: Str = small_log) -> BrowserTab {
  tab = open_log(log)
  take_all(tab)
  tab.click("See the repair list")
  tab
}

const script = """
  \{"step":1,"action":"correct","id":"fix1_a2","replaces":"a2","account":"acme","type":"corrected","plan":"Team"}
  \{"step":2,"action":"replay","id":"b2","account":"birch","type":"renewed","paid_through":"2027-02-04"}
  \{"step":3,"action":"replay","id":"b3","account":"birch","type":"seats_changed","seats":"+4"}

  """

test "she ends with an ordered list, and the accounts that still differ" {
  tab = finish()
  expect steps(tab) == [
    "1 | Substitute | acme | Correction: Team | fix1_a2",
    "2 | Replay | birch | Renewal: paid to 4 Feb 2027 | b2",
    "3 | Replay | birch | Seat change: +4 seats | b3",
  ]
  expect tab.texts(css("hgroup > *"))
    == ["3 repairs", "Run them from the top. 2 dropped events are left out."]
  expect tab.texts(css(".leftovers li > *"))
    == ["elm", "Seats: 26, should be 23", "e2 was applied twice.", "Add a closing correction…"]
  expect tab.count(css(".steps .alert")) == 0
}

test "what's copied and downloaded is what's listed" {
  tab = finish()
  tab.click("Copy")
  expect tab.copied() == script
  tab.click("Download JSON lines")
  tab.click("Download CSV")
  sheet = "account,field,after_repairs,proper\r\nelm,seats,26,23\r\n"
  expect tab.downloads().map(file => file.text()) == [script, sheet]
}

test "the list warns of undecided failures, and of a revival" {
  tab = open_log()
  tab.click("Replay")
  tab.click("Revive it anyway")
  tab.click("Repair list")
  expect tab.texts(css(".steps .alert")) == [
    "4 failures are undecided, and not on this list. Go on deciding",
    "1 step revives a subscription that was canceled later.",
  ]
  expect tab.texts(css("tbody .badge")) == ["Replay", "Revives"]
  expect tab.texts(css(".leftovers .gap"))[0] == "Status: Active, should be Canceled"
  tab.click("Go on deciding")
  expect tab.texts(css(".pager small")) == ["1 of 4"]
}

test "a second replay before one cancellation is marked, but isn't counted as a revival" {
  tab = open_log("""
    {header}
    a,2027-01-04,acme,renewed,failed,,,2027-02-04
    b,2027-01-05,acme,upgraded,failed,Team
    c,2027-01-06,acme,canceled,ok
    """)
  for id in ["a", "b"] {
    tab.click("Open {id} of acme")
    tab.click("Replay")
    tab.click("Revive it anyway")
  }

  tab.click("Repair list")
  expect tab.texts(css("tbody .badge")) == ["Replay", "Revives", "Replay", "Could revive"]
  expect tab.texts(css(".steps .alert"))
    == ["1 step revives a subscription that was canceled later."]
}

test "a new log in which only the correction has run is left with just the replay" {
  log = """
    {header}
    a,2027-01-01,acme,created,ok,Starter,5
    b,2027-01-04,acme,upgraded,failed,Team,+2
    c,2027-01-05,acme,seats_changed,failed,,+3
    d,2027-01-06,acme,upgraded,ok,Max
    """
  tab = finish(log)
  expect tab.texts(css("tbody tr > :nth-child(4)"))
    == ["Correction: 7 seats", "Seat change: +3 seats"]
  compare(tab, "{log}\nfix1_b,2027-01-09,acme,corrected,ok,,7")
  tab.click("Start over")
  take_all(tab)
  tab.click("See the repair list")
  expect tab.texts(css("tbody tr > :nth-child(4)")) == ["Seat change: +3 seats"]
  expect tab.is_visible("No account still differs")
}

test "a step leads back to its failure" {
  tab = finish()
  tab.click("b3")
  expect tab.texts(css("h1")) == ["Seat change: +4 seats"]
}

test "an empty list has nothing to download" {
  tab = open_log()
  tab.click("Repair list")
  expect tab.is_disabled("Download JSON lines") and tab.is_disabled("Copy")
  expect tab.is_visible("3 accounts still differ")
}

test "the list's screen says so when every account matches" {
  tab = finish(
    small_log.lines().filter(line => not line.contains("elm")).map(line => "{line}").join("\n")
  )
  expect tab.is_visible("No account still differs")
}

// These figures were counted by hand from the sample's table of stories.
test "the whole sample comes out as its stories say" {
  tab = open_tab("/")
  tab.click("Try a sample outage")
  tab.click("Take all the advice…")
  expect tab.texts(css(".preview dd")) == ["108", "46", "56"]
  tab.click("Take the advice")
  tab.click("See the repair list")
  expect tab.texts(css(".tally strong")) == ["62", "114", "4"]
  expect tab.texts(css("hgroup > *"))
    == ["164 repairs", "Run them from the top. 46 dropped events are left out."]
  expect tab.count(css(".steps .alert")) == 0
  tab.click("Copy")
  expect (tab.copied() else "").lines().size == 164
}
