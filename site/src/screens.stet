// Which screen is showing.
import ./desk
import ./selection

pub table Screen | label: Str {
  log            | "Log"
  queue          | "Queue"
  accounts       | "Accounts"
  repairs        | "Repair list"
}

var chosen: Screen = if desk.is_open { :queue } else { :log }

pub live available: List<Screen> = if desk.is_open { Screen.all.list() } else { [:log] }
pub live current = if desk.is_open { @chosen } else { Screen.log }

pub fn show(screen: Screen) { @chosen = screen }

pub fn show_whole_queue() {
  selection.narrow(:everything, "")
  show(:queue)
}

pub fn show_undecided() {
  selection.narrow(:undecided, "")
  show(:queue)
}

pub fn show_failure(id: Str) {
  show_whole_queue()
  selection.open(id)
}
