import test_tabs { BrowserTab, css, open_tab }
import ./helpers { header, log_of, open_log, paste_log, signup, small_log, standing }

with test_tabs

test "a pasted log is counted before it's compared" {
  tab = open_tab("/")
  expect tab.is_disabled("Compare accounts")
  paste_log(tab, small_log)
  expect tab.texts(css(".summary")) == ["15 deliveries, of which 5 failed."]
  expect not tab.is_disabled("Compare accounts")
}

test "the page says which way it has read the log" {
  lines: List<Text> = [
    "a1,2027-01-04T09:00:00Z,acme,upgraded,failed,Team,,",
    "a2,2027-01-05T09:00:00Z,acme,canceled,ok,,,",
    "a1,2027-01-04T09:00:00Z,acme,upgraded,ok,Team,,",
    "b1,2027-01-03T09:00:00Z,bolt,created,ok,Team,3,2027-02-03",
  ]
  tab = open_tab("/")
  expect tab.count(css(".direction")) == 0
  paste_log(tab, log_of(lines))
  expect tab.texts(css(".direction"))
    == ["The log is taken as pasted, so each account's oldest line should come first."]
  paste_log(tab, log_of(lines.reversed() + [signup]))
  expect tab.texts(css(".direction"))
    == ["The log is turned round, since its accounts' own lines mostly run newest first."]
}

test "a line that can't be read holds up the log until it's mended" {
  tab = open_tab("/")
  paste_log(tab, small_log.replace("2027-01-06 09:00", "Wednesday"))
  expect tab.texts(css(".problems li"))
    == ["Line 13: “Wednesday” in time isn't a time such as 2027-01-04T09:30:00Z."]
  expect tab.is_disabled("Compare accounts")
  paste_log(tab, small_log)
  expect tab.count(css(".problems")) == 0 and not tab.is_disabled("Compare accounts")
}

test "a header alone isn't a log" {
  tab = open_tab("/")
  paste_log(tab, header)
  expect tab.is_visible("There are no subscription events here yet.")
  expect tab.is_disabled("Compare accounts")
}

test "each unknown type has to be agreed to" {
  tab = open_tab("/")
  paste_log(tab, small_log + "\nx,,,invoice.sent")
  expect tab.is_disabled("Compare accounts")
  tab.click(css(".unknown-types input"))
  expect not tab.is_disabled("Compare accounts")
  paste_log(tab, small_log + "\nx,,,invoice.sent\ny,,,cancled")
  expect tab.texts(css(".unknown-types strong")) == ["invoice.sent (1), cancled (1)"]
  expect tab.is_disabled("Compare accounts")
}

const late_upgrade = """
  {header},processedAt
  {signup},
  e2,2027-01-04T09:00:00Z,acme,upgraded,ok,Team,,,2027-01-07T09:00:00Z
  e3,2027-01-06T09:00:00Z,acme,canceled,ok,,,,2027-01-06T09:00:00Z
  """

const late_upgrade_as_json = [
  `{"id":"e1","time":"2026-12-04T09:00:00Z","account":"acme","type":"created","result":"ok"}`,
  `{"id":"e2","time":"2027-01-04T09:00:00Z","account":"acme","type":"upgraded","result":"ok",`
    + `"plan":"Team","processedAt":"2027-01-07T09:00:00Z"}`,
  `{"id":"e3","time":"2027-01-06T09:00:00Z","account":"acme","type":"canceled","result":"ok",`
    + `"processedAt":"2027-01-06T09:00:00Z"}`,
].join("\n")

test "a column that shows a late success is named as ignored, until she renames it" {
  log = each(late_upgrade, late_upgrade_as_json)
  tab = open_tab("/")
  paste_log(tab, log)
  expect tab.texts(css(".ignored strong")) == ["processedAt"]
  tab.click("Compare accounts")
  expect standing(tab) == ["Canceled", "Canceled", "Canceled", "Already right"]
  tab.click("Log")
  paste_log(tab, log.replace("processedAt", "processed_at"))
  expect tab.count(css(".ignored")) == 0
  tab.click("Compare accounts")
  expect standing(tab) == ["Active", "Active", "Canceled", "Still differs"]
}

test "a dropped file fills the field, unless it isn't text" {
  tab = open_tab("/")
  tab.add_file("log.csv", "text/csv", small_log.bytes)
  tab.add_file("log.bin", "text/csv", [255, 254, 0])
  tab.drop_files(css(".paste"), ["log.csv"])
  expect tab.value("Event log") == small_log
  tab.drop_files(css(".paste"), ["log.bin"])
  expect tab.is_visible("That file isn't UTF-8 text.") and tab.value("Event log") == small_log
}

test "a log is kept until it's forgotten" {
  tab = open_log()
  tab.reload()
  tab.click("Log")
  expect tab.value("Event log") == small_log
  tab.click("Forget this log")
  tab.click("Forget it")
  tab.reload()
  expect tab.value("Event log") == ""
  expect not (tab.stored(:local, "work") else "").contains("acme")
}

test "a saved log that can no longer be read says why, and can still be forgotten" {
  tab = open_log()
  tab.click("Drop")
  tab.store(:local, "work", (tab.stored(:local, "work") else "").replace(",plan,", ",event_id,"))
  tab.reload()
  expect tab.has_text(css(".problems"), "Either id or event_id could be the id.")
  tab.click("Forget this log")
  tab.click("Forget it")
  expect not (tab.stored(:local, "work") else "").contains("acme")
}

test "a log that she's still mending isn't lost to a reload without a word" {
  tab = open_tab("/")
  paste_log(tab, small_log.replace("2027-01-06 09:00", "Wednesday"))
  tab.reload()
  expect tab.browser_messages() == ["Leave site?"]
}

test "a log that she's still mending isn't lost to a dropped file without a word" {
  tab = open_tab("/")
  paste_log(tab, header)
  tab.add_file("log.csv", "text/csv", small_log.bytes)
  tab.drop_files(css(".paste"), ["log.csv"])
  expect tab.value("Event log") == header
  tab.click("Cancel")
  expect tab.value("Event log") == header
  tab.drop_files(css(".paste"), ["log.csv"])
  tab.click("Replace it")
  expect tab.value("Event log") == small_log
}

type Work =
  | nothing
  | edited
  | edited_and_left
  | edited_back
  | decided
  | decided_with_no_room
  | forgotten_elsewhere
  | replaced_elsewhere

fn do_work(tab: BrowserTab, work: Work) {
  if work is :edited | :edited_and_left | :edited_back {
    tab.click("Log")
    paste_log(tab, small_log + "\nhalf a line")
  }

  match work {
    :nothing | :edited | :edited_and_left => {}
    :edited_back => paste_log(tab, small_log)
    :decided | :decided_with_no_room => {
      tab.set_storage_full(work is :decided_with_no_room)
      tab.click("Drop")
    }
    :forgotten_elsewhere => tab.store(:local, "work", `{"log":"","decisions":{}}`)
    :replaced_elsewhere =>
      tab.store(:local, "work", (tab.stored(:local, "work") else "").replace("acme", "apex"))
  }
}

// The log as it is in the field, and how many failures are decided.
fn work_in(tab: BrowserTab) -> (Text, List<Text>) {
  if tab.is_visible("Queue") { tab.click("Queue") }
  decided = tab.texts(css(".decided strong"))
  tab.click("Log")
  (tab.value("Event log"), decided)
}

test "the browser asks before a reload just when that would lose something" {
  set_time_limit(120s)
  work = Work.all[each(0..Work.all.size)]
  tab = open_log()
  do_work(tab, work)
  before = work_in(tab)
  if work is :edited_and_left { tab.click("Accounts") }
  tab.reload()
  expect tab.browser_messages().is_empty() == (work_in(tab) == before)
  if work is :forgotten_elsewhere { expect before.0 == "" }
}
