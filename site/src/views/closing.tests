// Closing corrections, from the page.
import test_tabs { BrowserTab, css }
import ./helpers { header, open_log, paste_log, small_log }

with test_tabs

const signup = "e1,2026-12-04T09:00:00Z,acme,created,ok,Starter,5,2027-01-04"

const twice: List<Text> = [
  "e2,2027-01-02T09:00:00Z,acme,seats_changed,ok,,+3,",
  "e2,2027-01-02T09:05:00Z,acme,seats_changed,ok,,+3,",
]

fn log_of(lines: [Text]) -> Text { "{header}\n{lines.join("\n")}" }

// Already right, repaired and still differing.
fn figures(tab: BrowserTab) -> List<Text> { tab.texts(css(".progress > .tally strong")) }

fn steps(tab: BrowserTab) -> List<Text> {
  tab.click("Repair list")
  tab.texts(css(".steps tbody tr > *"))
    .chunks(5)
    .list()
    .filter(cells => cells.size == 5)
    .map(cells => cells.join(" | "))
}

// Opens a log as if it had been saved, with these members after it.
fn open_saved(lines: [Text], members: Str) -> BrowserTab {
  tab = open_log()
  tab.store(:local, "work", `{"log":"` + log_of(lines).replace("\n", `\n`) + `",` + members + "}")
  tab.reload()
  tab
}

test "a saved closing correction is on the list, in the figures and in Accounts" {
  tab = open_saved([signup] + twice, `"decisions":{},"closings":{"acme":["seats"]}`)
  expect steps(tab) == ["1 | Closing | acme | Correction: 8 seats | close1_acme"]
  expect figures(tab) == ["0", "1", "0"] and tab.texts(css("h1")) == ["1 repair"]
  tab.click("Accounts")
  expect tab.texts(css("tbody tr > :nth-child(4)")) == ["1"]
}

test "whatever was saved, it sets only what's wrong, and is never empty" {
  closings = `"closings":{"acme":["status","plan","seats"],"bolt":["plan"],"gone":["plan"]}`
  tab = open_saved([signup, "b1,2027-01-03T09:00:00Z,bolt,created,ok,Team,2,"] + twice, closings)
  expect steps(tab) == ["1 | Closing | acme | Correction: 8 seats | close1_acme"]
}

test "work that was saved earlier still opens, even with a closing correction's id in its log" {
  tab = open_saved(
    [signup, "close1_acme,2027-01-03T09:00:00Z,acme,canceled,failed,,,"],
    `"decisions":{"close1_acme":"replay"}`,
  )
  expect steps(tab) == ["1 | Replay | acme | Cancellation | close1_acme"]
}

test "it doesn't take the id of a line that was left out" {
  tab = open_saved(
    [signup] + twice + ["close1_acme,2027-01-03T09:00:00Z,acme,note,ok,,,"],
    `"closings":{"acme":["seats"]}`,
  )
  expect steps(tab) == ["1 | Closing | acme | Correction: 8 seats | close2_acme"]
}
