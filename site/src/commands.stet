// What the keys do.
import widgets/shortcuts { Command, Listener }
import ./deciding
import ./rules/advice { Choice }
import ./saving
import ./screens
import ./selection

pub type Key = next | previous | take_advice | replay | drop | substitute | undo | redo | help

const in_queue: List<Command<Key>> = [
  Command { id: :next, label: "Next failure", keys: "j" },
  Command { id: :previous, label: "Previous failure", keys: "k" },
  Command { id: :take_advice, label: "Take the advice and go on", keys: "a" },
  Command { id: :replay, label: "Replay", keys: "r" },
  Command { id: :drop, label: "Drop", keys: "d" },
  Command { id: :substitute, label: "Substitute", keys: "s" },
]

const anywhere: List<Command<Key>> = [
  Command { id: :undo, label: "Undo", keys: "mod+z" },
  Command { id: :redo, label: "Redo", keys: "mod+shift+z" },
  Command { id: :help, label: "Show these keys", keys: "?" },
]

pub const all = in_queue + anywhere

pub var shows_help = false
var listener = Listener()

live available: List<Command<Key>> = match screens.current {
  :log => []
  :queue => all
  :accounts | :repairs => anywhere
}

pub fn show_help(is_shown: Bool) { @shows_help = is_shown }

pub fn press(event: KeyEvent) {
  key = @listener.press(event, @available) else return
  match key {
    :next => selection.step(1)
    :previous => selection.step(-1)
    // A key that's held down would decide failures that she has never seen.
    :take_advice => if not event.repeat { take_advice() }
    :replay => choose(:replay)
    :drop => choose(:drop)
    :substitute => substitute()
    :undo => saving.undo()
    :redo => saving.redo()
    :help => show_help(true)
  }
}

fn choose(choice: Choice) { deciding.choose(selection.current else return, choice) }

fn substitute() {
  patch = selection.current?.correction() else return
  if not patch.is_empty() { choose(:correct(patch)) }
}

fn take_advice() {
  entry = selection.current else return
  choose(entry.advice.choice)
  selection.step(1)
}
