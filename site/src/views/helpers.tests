// The logs, steps and readings that the page tests share.
import test_tabs { BrowserTab, css, open_tab }

pub const header = "id,time,account,type,result,plan,seats,paid_through"
pub const signup = "e1,2026-12-04T09:00:00Z,acme,created,ok,Starter,5,2027-01-04"

// Each account needs something different: acme a correction, birch two replays, cedar and dune a
// drop. Nothing in the queue can mend elm, whose seats were added twice.
pub const small_log = """
  id,time,account,type,result,plan,seats,paid_through
  a1,2027-01-01 09:00,acme,created,ok,Starter,5,2027-01-04
  b1,2027-01-01 10:00,birch,created,ok,Starter,10,2027-01-04
  c1,2027-01-01 11:00,cedar,created,ok,Starter,3,2027-02-01
  d1,2027-01-01 12:00,dune,created,ok,Starter,7,2027-02-01
  e1,2027-01-01 13:00,elm,created,ok,Team,20,2027-02-01
  a2,2027-01-04 09:00,acme,upgraded,failed,Team,,
  b2,2027-01-04 10:00,birch,renewed,failed,,,2027-02-04
  c2,2027-01-04 11:00,cedar,seats_changed,failed,,+2,
  d2,2027-01-04 12:00,dune,upgraded,failed,Team,,
  b3,2027-01-04 13:00,birch,seats_changed,failed,,+4,
  c2,2027-01-06 08:00,cedar,seats_changed,ok,,+2,
  a3,2027-01-06 09:00,acme,canceled,ok,,,
  d3,2027-01-06 10:00,dune,upgraded,ok,Business,,
  e2,2027-01-06 11:00,elm,seats_changed,ok,,+3,
  e2,2027-01-06 11:05,elm,seats_changed,ok,,+3,
  """

pub fn open_log(log: Str = small_log) -> BrowserTab {
  tab = open_tab("/")
  paste_log(tab, log)
  tab.click("Compare accounts")
  tab
}

// Opens a log that has acme's signup, and then these lines.
pub fn open_lines(lines: [Text]) -> BrowserTab { open_log(log_of([signup] + lines)) }

// Replaces what's in the field.
pub fn paste_log(tab: BrowserTab, log: Str) {
  tab.press_in("Event log", "ctrl+a")
  tab.paste("Event log", log)
}

pub fn log_of(lines: [Text]) -> Text { "{header}\n{lines.join("\n")}" }

// Already right, repaired and still differing.
pub fn figures(tab: BrowserTab) -> List<Text> { tab.texts(css(".progress > .tally strong")) }

// Goes to the repair list, and gives each of its rows.
pub fn steps(tab: BrowserTab) -> List<Text> {
  tab.click("Repair list")
  tab.texts(css(".steps tbody tr > *"))
    .chunks(5)
    .list()
    .filter(cells => cells.size == 5)
    .map(cells => cells.join(" | "))
}

// Downloads the repair list, and gives its lines.
pub fn download(tab: BrowserTab) -> List<Text> {
  tab.click("Repair list")
  tab.click("Download JSON lines")
  tab.downloads().flat_map(file => file.text().lines().map(line => "{line}"))
}

pub fn take_all(tab: BrowserTab) {
  tab.click("Take all the advice…")
  tab.click("Take the advice")
}

// Adds a closing correction for all the values on offer.
pub fn close(tab: BrowserTab, account: Str) {
  tab.click("Repair list")
  tab.click("Add a closing correction for {account}")
  tab.click("Add it")
}

pub fn compare(tab: BrowserTab, log: Str) {
  tab.click("Log")
  paste_log(tab, log)
  tab.click("Compare accounts")
}

// The question's first sentence, and then each decision that it names as lost.
pub fn question(tab: BrowserTab) -> List<Text> {
  counts = tab.texts(css(".counts")).map(text => "{text.cut('.').0}")
  counts + tab.texts(css(".keeping tbody tr > *")).chunks(2).list().map(cells => cells.join(" | "))
}

// How many failures are decided, and then the figures.
pub fn progress(tab: BrowserTab) -> List<Text> { tab.texts(css(".decided strong")) + figures(tab) }

// The status of acme now, after the repairs and in the proper order, and then the verdict.
pub fn standing(tab: BrowserTab) -> List<Text> {
  tab.click("Accounts")
  row = tab.texts(css("tbody .link")).find("acme") else panic("acme is listed")
  verdict = tab.texts(css("tbody .badge"))[row]
  tab.click("acme")
  statuses = tab.texts(css(".states dl > :first-child dd"))
  tab.click("Close")
  statuses + [verdict]
}

// Three accounts, with a failure each.
pub const one_each: List<Text> = [
  signup,
  "b1,2026-12-05T09:00:00Z,bolt,created,ok,Team,3,2027-01-05",
  "c1,2026-12-06T09:00:00Z,cora,created,ok,Team,4,2027-01-06",
  "e2,2027-01-04T09:00:00Z,acme,seats_changed,failed,,+2,",
  "b2,2027-01-05T09:00:00Z,bolt,canceled,failed,,,",
  "c2,2027-01-06T09:00:00Z,cora,renewed,failed,,,2027-02-06",
]

pub fn substitute_two_seats(tab: BrowserTab) {
  tab.click("Edit the correction")
  tab.type("Seats", "+2")
  tab.click("Substitute this")
}

// One more account, whose signup failed.
pub const dune = "d1,2027-01-06T09:00:00Z,dune,created,failed,Team,2,2027-02-06"

// There's room here for each kind of decision: three failures, and cora's seats added twice.
pub const varied: List<Text> = [
  signup,
  "b1,2026-12-05T09:00:00Z,bolt,created,ok,Team,3,2027-01-05",
  "c1,2026-12-06T09:00:00Z,cora,created,ok,Team,4,2027-01-06",
  "e2,2027-01-04T09:00:00Z,acme,upgraded,failed,Team,,",
  "e3,2027-01-04T10:00:00Z,acme,seats_changed,failed,,+2,",
  "b2,2027-01-05T09:00:00Z,bolt,renewed,failed,,,2027-02-05",
  "c2,2027-01-05T11:00:00Z,cora,seats_changed,ok,,+1,",
  "c2,2027-01-05T11:05:00Z,cora,seats_changed,ok,,+1,",
]

pub const varied_with_dune = log_of(varied + [dune])

// The repair list that `open_varied_decided` leaves.
pub const varied_list: List<Text> = [
  "1 | Replay | acme | Upgrade: Team | e2",
  "2 | Substitute | acme | Correction: 9 seats | fix1_e3",
  "3 | Closing | cora | Correction: 5 seats | close1_cora",
]

// She replays e2, substitutes 9 seats for e3, drops b2 and closes cora.
pub fn open_varied_decided() -> BrowserTab {
  tab = open_log(log_of(varied))
  tab.click("Replay")
  tab.click("Open e3 of acme")
  tab.click("Edit the correction")
  tab.type("Seats", "9")
  tab.click("Substitute this")
  tab.click("Open b2 of bolt")
  tab.click("Drop")
  close(tab, "cora")
  tab
}

// The customer came back, and then a retry of the cancellation locked her out.
pub const locked_out: List<Text> = [
  "e2,2027-01-04T08:00:00Z,acme,canceled,failed,,,",
  "e3,2027-01-04T09:00:00Z,acme,reactivated,ok,,,",
  "e2,2027-01-06T09:00:00Z,acme,canceled,ok,,,",
]

// A change of acme's seats that succeeded twice.
pub const twice: List<Text> = [
  "e2,2027-01-02T09:00:00Z,acme,seats_changed,ok,,+3,",
  "e2,2027-01-02T09:05:00Z,acme,seats_changed,ok,,+3,",
]
