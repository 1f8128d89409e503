// A tab that couldn't save, beside one that could.
import test_tabs { BrowserTab, open_tab }
import ./helpers {
  compare, log_of, one_each, open_log, progress, question, substitute_two_seats, take_all,
}

with test_tabs

const with_dune =
  log_of(one_each + ["d1,2027-01-06T09:00:00Z,dune,created,failed,Team,2,2027-02-06"])

fn with_signups(count: Int) -> Text {
  log_of(
    one_each + List.filled_by(
      count,
      it => "n{it},2027-01-07T09:00:00Z,new{it},created,ok,Team,2,2027-02-07",
    )
  )
}

const not_saved = "Your changes couldn't be saved on this device."

// It substitutes for e2, and replays b2 and c2.
fn decide_in_new_tab() -> BrowserTab {
  tab = open_log(log_of(one_each))
  substitute_two_seats(tab)
  take_all(tab)
  tab
}

test "a tab whose log was too large to save asks about another's decisions" {
  set_time_limit(5m)
  first = open_log(with_signups(90_000))
  expect first.is_visible(not_saved)
  second = decide_in_new_tab()
  compare(first, with_dune)
  expect question(first) == ["3 decisions would be kept, and none lost"]
  first.click("Cancel")
  expect progress(second)[0] == "3 of 3"
  second.reload()
  expect progress(second)[0] == "3 of 3"
  first.click("Compare accounts")
  first.click("Keep my decisions")
  expect progress(first)[0] == "3 of 4" and progress(second)[0] == "3 of 4"
}
