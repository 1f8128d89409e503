// Her work, and every write of it. It's saved in the browser, where other tabs may save theirs, so
// the care here is never to erase a decision that she hasn't been shown.
import format { Flat }
import json { Json }
import storage
import extra/undo { History }
import ./rules/decisions { Decided }

// `Flat` saves the members of `decided` beside the log.
pub data Work { log: Text = "", decided: Flat<Decided> = Flat(Decided {}) }

Work is Json

// `revise`, `undo` and `redo` go by the tab's state. `replace_work` writes in any state, so its
// callers have to ask her first. Any write that fits leaves the tab in step, and any other leaves
// it unsaved.
type State =
  // It shows what's saved, and follows other tabs. It writes only if it hadn't missed a save.
  | in_step
  // A save has failed, so it goes its own way. It writes unless another tab has since saved
  // decisions, and is held back if one has.
  | unsaved(Fork)
  // The same, but its latest change wasn't even tried, for the sake of those decisions.
  | held_back(Fork)

// Work that only this tab has.
data Fork {
  work: Work,
  // The saved text that it was to replace. Any other text there is another tab's doing.
  superseded: Text?,
}

const storage_key = "work"

pub var history = History<Decided>.new(max_steps: 200)

// Undoing past another tab's change would erase it.
live slot = storage.slot(storage_key, Work {}, on.outside_change: @history.clear())
var state = State.in_step

live fork: Fork? = match @state {
  :in_step => none
  :unsaved(own) | :held_back(own) => own
}

pub live work = @fork?.work else @slot.value
pub live has_failed_to_save = @state is not :in_step
pub live is_held_back = @state is :held_back(_)

// A tab that was asleep may have missed another's saves. This takes them up, if it's in step, and
// returns whether there were any.
pub fn catch_up() -> Bool {
  shown = copy @work
  @slot.read_again()
  @work != shown
}

// What another tab has saved since this one failed to. Catching up would lose this tab's own.
pub fn missed_work() -> Work {
  own = @fork else return Work {}
  text = Storage.get(:local, storage_key) else return Work {}
  if text == own.superseded { return Work {} }
  json.try_decode<Work>(text) else Work {}
}

pub fn has_missed_decisions() -> Bool { missed_work().has_decisions() }

pub fn Work.has_decisions(self) -> Bool { @decided.value.count() > 0 }

// Returns false if the tab had to catch up instead, since what she saw was out of date.
pub fn revise(change: fn(edit Decided)) -> Bool {
  if catch_up() { return false }
  var next = copy @work.decided.value
  @history.change(edit next, change)
  save(next)
  true
}

pub fn undo() {
  if catch_up() { return }
  var next = copy @work.decided.value
  if @history.undo(edit next) { save(next) }
}

pub fn redo() {
  if catch_up() { return }
  var next = copy @work.decided.value
  if @history.redo(edit next) { save(next) }
}

// Begins on a log, in place of whatever this tab or another has saved.
pub fn replace_work(log: Str, decided: Decided) {
  @history.clear()
  write(Work { log, decided: Flat(decided) })
}

fn save(next: Decided) {
  revised = Work { log: @work.log, decided: Flat(next) }
  if @fork is some(own) and has_missed_decisions() {
    @state = :held_back(Fork { work: revised, superseded: own.superseded })
  } else {
    write(revised)
  }
}

fn write(next: Work) {
  @slot.set(next)
  @state = if @slot.has_failed {
    :unsaved(Fork { work: next, superseded: Storage.get(:local, storage_key) })
  } else {
    :in_step
  }
}
