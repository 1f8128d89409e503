import test_tabs { BrowserTab, css, open_tab }

pub const header = "id,time,account,type,result,plan,seats,paid_through"

// Each account needs something different: acme a correction, birch two replays, cedar and dune a
// drop. Nothing in the queue can mend elm, whose seats were added twice.
pub const small_log = """
  id,time,account,type,result,plan,seats,paid_through
  a1,2027-01-01 09:00,acme,created,ok,Starter,5,2027-01-04
  b1,2027-01-01 10:00,birch,created,ok,Starter,10,2027-01-04
  c1,2027-01-01 11:00,cedar,created,ok,Starter,3,2027-02-01
  d1,2027-01-01 12:00,dune,created,ok,Starter,7,2027-02-01
  e1,2027-01-01 13:00,elm,created,ok,Team,20,2027-02-01
  a2,2027-01-04 09:00,acme,upgraded,failed,Team,,
  b2,2027-01-04 10:00,birch,renewed,failed,,,2027-02-04
  c2,2027-01-04 11:00,cedar,seats_changed,failed,,+2,
  d2,2027-01-04 12:00,dune,upgraded,failed,Team,,
  b3,2027-01-04 13:00,birch,seats_changed,failed,,+4,
  c2,2027-01-06 08:00,cedar,seats_changed,ok,,+2,
  a3,2027-01-06 09:00,acme,canceled,ok,,,
  d3,2027-01-06 10:00,dune,upgraded,ok,Business,,
  e2,2027-01-06 11:00,elm,seats_changed,ok,,+3,
  e2,2027-01-06 11:05,elm,seats_changed,ok,,+3,
  """

pub fn open_log(log: Str = small_log) -> BrowserTab {
  tab = open_tab("/")
  paste_log(tab, log)
  tab.click("Compare accounts")
  tab
}

// Replaces what's in the field.
pub fn paste_log(tab: BrowserTab, log: Str) {
  tab.press_in("Event log", "ctrl+a")
  tab.paste("Event log", log)
}

pub fn log_of(lines: [Text]) -> Text { "{header}\n{lines.join("\n")}" }

// Already right, repaired and still differing.
pub fn figures(tab: BrowserTab) -> List<Text> { tab.texts(css(".progress > .tally strong")) }

pub fn steps(tab: BrowserTab) -> List<Text> {
  tab.click("Repair list")
  tab.texts(css(".steps tbody tr > *"))
    .chunks(5)
    .list()
    .filter(cells => cells.size == 5)
    .map(cells => cells.join(" | "))
}

pub fn take_all(tab: BrowserTab) {
  tab.click("Take all the advice…")
  tab.click("Take the advice")
}
