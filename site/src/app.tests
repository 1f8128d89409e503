import test_tabs { css }
import ./views/helpers { compare, download, open_log, small_log, take_all }

with test_tabs

test "README.md's example runs as shown, from the pasted log to the downloaded step" {
  tab = open_log("""
    id,time,account,type,result,plan,seats,paid_through
    evt_1,2026-12-04T09:00:00Z,acme,created,ok,Starter,5,2027-01-04
    evt_2,2027-01-04T09:30:00Z,acme,upgraded,failed,Team,,
    evt_3,2027-01-06T16:10:00Z,acme,canceled,ok,,,
    """)
  expect tab.texts(css(".advice")) == [
    "Substitute a correction. A replay would revive a subscription that evt_3 canceled on 6 Jan, 16:10.",
  ]
  expect tab.texts(css(".choices .verdict")) == ["Differs in status", "Differs in plan", "Repaired"]
  tab.click("Substitute")
  expect tab.texts(css(".tally li")) == ["0 accounts already right", "1 repaired", "0 still differ"]
  expect download(tab) == [
    `{"step":1,"action":"correct","id":"fix1_evt_2","replaces":"evt_2","account":"acme","type":"corrected","plan":"Team"}`,
  ]
  expect tab.downloads()[0].name == "repairs.jsonl" and tab.is_visible("No account still differs")
}

test "every screen fits a phone, even with a long name" {
  tab = open_log(small_log.replace("acme", "sub_" + "0123456789".repeat(6)))
  tab.resize(390, 800)
  tab.click("Substitute")
  for screen in ["Log", "Queue", "Accounts", "Repair list"] {
    tab.click(screen)
    expect not tab.overflows_horizontally(css("html"))
      and not tab.overflows_horizontally(css("main"))
  }
}

test "each dialog for closing corrections fits a phone" {
  name = "sub_" + "0123456789".repeat(6)
  tab = open_log(small_log.replace("elm", name))
  tab.resize(390, 800)
  tab.click("Repair list")
  for (button, way_out) in [
    ("Add a closing correction for {name}", "Not now"),
    ("Close them all…", "Close them"),
    ("close1_{name}", "Close"),
  ] {
    tab.click(button)
    expect not tab.overflows_horizontally(css("dialog"))
    tab.click(way_out)
  }
}

test "the question before a newer log fits a phone" {
  log = small_log.replace("b2,", "evt_{"0123456789".repeat(6)},")
  tab = open_log(log)
  tab.resize(390, 800)
  take_all(tab)
  compare(tab, each(small_log, log + "\nb4,2027-01-07 09:00,birch,canceled,ok,,,"))
  expect tab.is_visible("Keep my decisions") and not tab.overflows_horizontally(css("dialog"))
}

test "the keyboard can reach every tooltip" {
  tab = open_log()
  for screen in ["Log", "Queue", "Repair list", "Accounts", "elm"] {
    tab.click(screen)
    expect tab.count(css("[data-tip]")) > 0
    expect tab.count(css("[data-tip]:not(button, [tabindex='0'])")) == 0
  }
}

test "nothing that's clicked at random makes the page panic" {
  set_time_limit(120s)
  open_log().run_random_steps(80)
}
