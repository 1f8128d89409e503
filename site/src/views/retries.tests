// Where a retry ran, and so whether it has revived a customer who canceled.
import test_tabs { css }
import ./helpers { header, log_of, open_log, progress, signup, standing, steps, take_all }

with test_tabs

const lost_renewal = "e2,2027-01-04T09:00:00Z,acme,renewed,failed,,,2027-02-04"
const cancellation = "e3,2027-01-05T10:00:00Z,acme,canceled,ok,,,"
const retry = "e2,2027-01-04T09:00:00Z,acme,renewed,ok,,,2027-02-04"

test "a retry below a cancellation has revived it, whichever way the log runs" {
  lines: List<Text> = [signup, lost_renewal, cancellation, retry]
  tab = open_log(log_of(each(lines, lines.reversed())))
  expect tab.texts(css(".advice"))
    == ["Drop it. Another delivery of e2 succeeded, so it's never applied again."]
  expect tab.count(css(".replay button")) == 0
  expect standing(tab) == ["Active", "Active", "Canceled", "Still differs"]
  tab.click("Repair list")
  expect tab.has_text(css(".leftovers li"), "e2 was applied after later events.")
}

test "a retry hasn't revived an account if it ran first, or another cancellation follows" {
  logs: List<List<Text>> = [
    [header, signup, lost_renewal, retry, cancellation],
    ["{header},processed_at", signup, lost_renewal, cancellation, "{retry},2027-01-04T09:05:00Z"],
    [
      header,
      signup,
      lost_renewal,
      cancellation,
      retry,
      "e4,2027-01-06T10:00:00Z,acme,canceled,ok,,,",
    ],
  ]
  tab = open_log(logs[each(0..logs.size)].join("\n"))
  expect standing(tab) == ["Canceled", "Canceled", "Canceled", "Already right"]
}

const revived_by_retry: List<Text> = [
  "a1,2027-01-04T09:00:00Z,acme,upgraded,failed,Team,,",
  "a2,2027-01-05T09:00:00Z,acme,canceled,ok,,,",
  "a1,2027-01-04T09:00:00Z,acme,upgraded,ok,Team,,",
]

const older_signup = "b1,2027-01-03T09:00:00Z,bolt,created,ok,Team,3,2027-02-03"

test "another account's line doesn't hide that a retry has revived one" {
  lines = revived_by_retry + [older_signup]
  tab = open_log(log_of(each(lines, ([signup] + lines).reversed())))
  expect standing(tab) == ["Active", "Active", "Canceled", "Still differs"]
  expect progress(tab) == ["0 of 1", "1", "0", "1"]
}

test "another account's line doesn't turn a tie round" {
  tied = "a2,2027-01-04T09:00:00Z,acme,canceled,failed,,,"
  tab = open_log(log_of([revived_by_retry[0], tied, older_signup]))
  take_all(tab)
  expect steps(tab)
    == ["1 | Replay | acme | Upgrade: Team | a1", "2 | Replay | acme | Cancellation | a2"]
  expect standing(tab) == ["Unknown", "Canceled", "Canceled", "Repaired"]
  tab.click("acme")
  expect tab.texts(css(".states section:nth-child(2) dd"))[..2] == ["Canceled", "Team"]
}
