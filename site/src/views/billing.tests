// The ways in which a customer who canceled could go on being billed while all looks well.
import test_tabs { BrowserTab, css }
import ./helpers { header, open_log }

with test_tabs

const signup = "e1,2026-12-04T09:00:00Z,acme,created,ok,Starter,5,2027-01-04"

// The status of acme now, after the repairs and in the proper order, and then the verdict.
fn standing(tab: BrowserTab) -> List<Text> {
  tab.click("Accounts")
  row = tab.texts(css("tbody .link")).find("acme") else panic("acme is listed")
  verdict = tab.texts(css("tbody .badge"))[row]
  tab.click("acme")
  statuses = tab.texts(css(".states dl > :first-child dd"))
  tab.click("Close")
  statuses + [verdict]
}

const lost_renewal = "e2,2027-01-04T09:00:00Z,acme,renewed,failed,,,2027-02-04"
const cancellation = "e3,2027-01-05T10:00:00Z,acme,canceled,ok,,,"
const retry = "e2,2027-01-04T09:00:00Z,acme,renewed,ok,,,2027-02-04"

test "a retry below a cancellation has revived it, whichever way the log runs" {
  lines: List<Text> = [signup, lost_renewal, cancellation, retry]
  tab = open_log("{header}\n{each(lines, lines.reversed()).join("\n")}")
  expect tab.texts(css(".advice"))
    == ["Drop it. Another delivery of e2 succeeded, so it's never applied again."]
  expect tab.count(css(".replay button")) == 0
  expect standing(tab) == ["Active", "Active", "Canceled", "Still differs"]
  tab.click("Repair list")
  expect tab.has_text(css(".leftovers li"), "e2 was applied after later events.")
}

test "it hasn't if its line or its processed_at comes first, or another cancellation follows" {
  logs: List<List<Text>> = [
    [header, signup, lost_renewal, retry, cancellation],
    ["{header},processed_at", signup, lost_renewal, cancellation, "{retry},2027-01-04T09:05:00Z"],
    [
      header,
      signup,
      lost_renewal,
      cancellation,
      retry,
      "e4,2027-01-06T10:00:00Z,acme,canceled,ok,,,",
    ],
  ]
  tab = open_log(logs[each(0..logs.size)].join("\n"))
  expect standing(tab) == ["Canceled", "Canceled", "Canceled", "Already right"]
}
