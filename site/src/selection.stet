// Which failures the queue lists, and which of them is open.
import text_search
import ./desk
import ./rules/queue { Entry }
import ./words

pub table Filter | label: Str {
  everything     | "All"
  undecided      | "Undecided"
  revivals       | "Would revive"
}

pub var filter = Filter.everything
pub var search = ""
var open_id: Text? = none

// The open failure stays listed once it's decided, so that the next can't slip under the pointer.
pub live listed =
  desk.entries.filter(entry => entry.id() == @open_id or is_wanted(entry, @filter, @search))

pub live position = @listed.find_where(entry => entry.id() == @open_id) else 0
pub live current: Entry? = @listed.get(@position)

fn is_wanted(entry: Entry, by: Filter, typed: Str) -> Bool {
  passes = match by {
    :everything => true
    :undecided => entry.choice is none
    :revivals => entry.revives(:replay)
  }

  event = entry.failure.event
  passes
    and (typed.is_blank()
      or text_search.contains(
        "{event.account} {event.id} {words.change(event.change)}",
        typed.trim(),
      ))
}

pub fn open(id: Str) { @open_id = id }

pub fn narrow(by: Filter, typed: Str) { (@filter, @search, @open_id) = (by, typed, none) }

pub fn step(distance: Int) {
  next = @listed.get(@position + distance) else return
  open(next.id())
}
