import test_tabs { BrowserTab, css, open_tab }
import ./helpers { compare, header, open_log, small_log }

with test_tabs

fn values(tab: BrowserTab, column: Str) -> List<Text> { tab.texts(css(".choices .{column} dd")) }

fn accounts(tab: BrowserTab) -> List<Text> { tab.texts(css(".failure strong")) }

test "the queue lists each failure in order, with its advice" {
  tab = open_log()
  expect accounts(tab) == ["acme", "birch", "cedar", "dune", "birch"]
  expect tab.texts(css(".failure .hint"))
    == ["Would revive", "Replay?", "Drop?", "Drop?", "Replay?"]
}

test "each choice shows its result before it's made" {
  tab = open_log()
  expect values(tab, "now") == ["Canceled", "Starter", "5", "4 Jan 2027"]
  expect values(tab, "proper") == ["Canceled", "Team", "5", "4 Jan 2027"]
  expect values(tab, "replay") == ["Active", "Team", "5", "4 Jan 2027"]
  expect values(tab, "drop") == ["Canceled", "Starter", "5", "4 Jan 2027"]
  expect values(tab, "substitute") == ["Canceled", "Team", "5", "4 Jan 2027"]
  expect tab.texts(css(".choices .wrong dd")) == ["Starter", "Active", "Starter"]
  expect tab.texts(css(".choices .verdict")) == ["Differs in status", "Differs in plan", "Repaired"]
}

test "a revival isn't advised, and has to be confirmed" {
  tab = open_log()
  expect tab.texts(css(".advice")) == [
    "Substitute a correction. A replay would revive a subscription that a3 canceled on 6 Jan, 09:00.",
  ]
  expect tab.count(css(".replay.advised")) == 0 and tab.count(css(".substitute.advised")) == 1
  tab.click("Replay")
  tab.click("Cancel")
  expect tab.count(css(".chosen")) == 0
  tab.click("Replay")
  tab.click("Revive it anyway")
  expect tab.count(css(".replay.chosen")) == 1
  expect tab.texts(css(".failure .badge.danger")) == ["Replay"]
}

test "an event that has succeeded has no button to replay it" {
  tab = open_log()
  expect tab.count(css(".replay button")) == 1
  tab.click("Open c2 of cedar")
  expect tab.count(css(".replay button")) == 0
  expect tab.texts(css(".advice"))
    == ["Drop it. Another delivery of c2 succeeded, so it's never applied again."]
}

test "an overtaken event says what a replay would spoil" {
  tab = open_log()
  tab.click("Open d2 of dune")
  expect tab.texts(css(".advice"))
    == ["Drop it. Later events have overtaken it. A replay would wrongly leave plan at Team."]
  expect tab.texts(css(".choices .verdict")) == ["Differs in plan", "Already right"]
}

test "a preview follows the account's other decisions" {
  tab = open_log()
  tab.click("Open b3 of birch")
  expect values(tab, "replay") == ["Active", "Starter", "14", "4 Jan 2027"]
  expect tab.texts(css(".replay .awaited dd")) == ["4 Jan 2027"]
  expect tab.texts(css(".drop .wrong dd")) == ["10"]
  expect tab.texts(css(".choices .verdict")) == ["Right so far", "Differs in seats", "Right so far"]
  expect tab.has_text(css(".footnote"), "It has 1 more failure to decide")
  tab.click("Open b2 of birch")
  tab.click("Replay")
  tab.click("Open b3 of birch")
  expect values(tab, "replay") == ["Active", "Starter", "14", "4 Feb 2027"]
  expect tab.texts(css(".replay .verdict")) == ["Repaired"]
}

test "a double click decides one failure, which stays open until she moves on" {
  tab = open_log()
  tab.click("Undecided")
  tab.double_click("Drop")
  expect tab.texts(css(".failure .badge")) == ["Drop"] and accounts(tab).size == 5
  tab.click("Next failure")
  expect accounts(tab) == ["birch", "cedar", "dune", "birch"]
  expect tab.texts(css(".pager small")) == ["1 of 4"]
}

test "a decision outlasts a reload, and can be cleared" {
  tab = open_log()
  tab.click("Substitute")
  tab.reload()
  expect tab.count(css(".substitute.chosen")) == 1
  tab.click("Clear decision")
  expect tab.count(css(".chosen")) == 0
}

test "the queue can be narrowed" {
  tab = open_log()
  tab.type("Search the queue", "upgrade")
  expect accounts(tab) == ["acme", "dune"]
  tab.click("Would revive")
  expect accounts(tab) == ["acme"]
  tab.type("Search the queue", "birch")
  tab.click("Show them all")
  expect accounts(tab).size == 5 and tab.value("Search the queue") == ""
}

test "another log asks before it throws decisions away, and the same one keeps them" {
  tab = open_log()
  tab.click("Drop")
  tab.click("Log")
  tab.click("Compare accounts")
  expect tab.count(css(".drop.chosen")) == 1
  compare(tab, small_log.replace("acme", "apex"))
  tab.click("Start over")
  expect accounts(tab)[0] == "apex" and tab.count(css(".chosen")) == 0
}

test "a log with no failures says so" {
  tab = open_log("{header}\na,2027-01-04,acme,canceled,ok")
  expect tab.is_visible("No event in this log failed")
  tab.click("See the accounts")
  expect tab.texts(css("tbody .badge")) == ["Already right"]
}

test "the sample opens on a replay that would revive a subscription" {
  tab = open_tab("/")
  tab.click("Try a sample outage")
  expect tab.texts(css(".pager small")) == ["1 of 210"]
  expect tab.count(css(".advice.revives")) == 1
}

test "dropping a cancellation that a renewal followed comes with a caution" {
  tab = open_log(
    "{header}\na,2027-01-04,acme,canceled,failed\nb,2027-01-06,acme,renewed,ok,,,2027-02-06"
  )
  expect tab.has_text(css(".advice"), "Drop it.")
  expect tab.has_text(css(".caution"), "Check that the customer came back")
  expect not tab.has_text(css(".advice"), "Check that the customer came back")
}

test "dropping a cancellation that a reactivation followed comes with a caution" {
  tab = open_log("{header}\na,2027-01-04,acme,canceled,failed\nb,2027-01-06,acme,reactivated,ok")
  expect tab.has_text(css(".advice"), "Check that the customer came back")
  expect tab.count(css(".caution")) == 0
}

test "a failure is dated in UTC from its first attempt, and its attempts are counted" {
  tab = open_log("""
    {header}
    a,2027-01-04T10:05:00+01:00,acme,canceled,failed
    a,2027-01-05T12:00:00Z,acme,canceled,failed
    """)
  expect tab.texts(css(".pane hgroup p")) == ["acme · a · 4 Jan, 09:05 UTC · failed twice"]
  expect tab.texts(css(".failure small")) == ["Cancellation", "4 Jan, 09:05"]
}

test "advice that counts on an earlier failure's says so, until that one is decided" {
  tab = open_log("""
    {header}
    a,2027-01-04,acme,canceled,failed
    b,2027-01-05,acme,upgraded,failed,Team
    c,2027-01-06,acme,canceled,failed
    """)
  advice =
    "Substitute a correction. A replay would revive a subscription that c canceled on 6 Jan, 00:00."
  tab.click("Open b of acme")
  expect tab.texts(css(".advice"))
    == ["{advice} This counts on your taking the advice for the account's earlier failures."]
  for key in ["k", "a"] { tab.press(key) }
  expect tab.texts(css(".advice")) == [advice]
}
