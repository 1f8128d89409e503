// The page's state: a log, and what has been decided about it. Everything else is derived.
import json { Json }
import storage
import extra/undo { History }
import ./log/reading { Reading, read_log }
import ./rules/advice { Choice }
import ./rules/closing { Closings }
import ./rules/decisions { Choices, Decided, with_choice, with_closing }
import ./rules/doubtful_accounts { doubtful_accounts_in }
import ./rules/events { Event }
import ./rules/incident { Incident }
import ./rules/keeping { Carryover, carry_over }
import ./rules/offers { Offer, after_closing_all, offers_in }
import ./rules/pool { Pool, Tab }
import ./rules/queue
import ./rules/repairs { repair_list }
import ./rules/subscription { Field }
import ./rules/verdicts { closing_list }

data Work { log: Text = "", decisions: Choices = Map(), closings: Closings = Map() }

Work is Json

fn Work.decided(self) -> Decided { Decided { choices: @decisions, closings: @closings } }

// Work that only this tab has, since a save has failed.
data Unsaved {
  work: Work,
  // The saved text that it was to replace. Any other text there is another tab's doing.
  superseded: Text?,
  // Whether its latest change wasn't even tried, for the sake of another tab's decisions.
  is_held_back: Bool = false,
}

const storage_key = "work"

pub var history = History<Decided>.new(max_steps: 200)

// Undoing past another tab's change would erase it.
live slot = storage.slot(storage_key, Work {}, on.outside_change: @history.clear())
var unsaved: Unsaved? = none
live work = @unsaved?.work else @slot.value

pub live log = @work.log
pub live choices = @work.decisions
pub live decided = @work.decided()
pub live has_failed_to_save = @unsaved is not none
pub live is_held_back = @unsaved?.is_held_back else false
pub live reading = read_log(@log, is_saved: true)
pub live is_open = @reading.is_usable()

pub live incident = incident_in(@reading)
pub live entries = queue.entries(@incident, @choices)
pub live undecided = @entries.count(entry => entry.choice is none)
pub live skipped_by_take_all = @entries.filter(entry => entry.is_skipped_by_take_all())
pub live repair_steps = repair_list(@incident, @choices)
pub live outcomes = verdicts.outcomes(@incident, @repair_steps, @decided.closings)
pub live closing_steps = closing_list(@outcomes)
pub live offers = offers_in(@incident, @entries, @outcomes)
pub live doubtful_accounts = doubtful_accounts_in(@incident, @entries, @outcomes)

fn incident_in(found: Reading) -> Incident {
  Incident(if found.is_usable() { found.deliveries } else { [] }, left_out_ids: found.left_out_ids)
}

pub fn entries_of(account: Str) -> List<queue.Entry> {
  @entries.filter(entry => entry.failure.event.account == account)
}

pub fn is_closed(account: Str) -> Bool { @decided.closings.has(account) }

pub fn offer_of(account: Str) -> Offer? { @offers.first_where(offer => offer.account == account) }

// What another tab has saved since this one failed to, which the slot doesn't follow.
fn missed_work() -> Work {
  own = @unsaved else return Work {}
  text = Storage.get(:local, storage_key) else return Work {}
  if text == own.superseded { return Work {} }
  json.try_decode<Work>(text) else Work {}
}

pub fn missed_count() -> Int { missed_work().decided().count() }

// This goes by what's saved, since the tab may have missed decisions that another has made.
pub fn would_lose_decisions(text: Str) -> Bool {
  @slot.read_again()
  missed_count() > 0 or text != @log and @decided.count() > 0
}

// Starts over, with no decisions.
pub fn open(text: Str) {
  if text == @log and missed_count() == 0 { return }
  @history.clear()
  store(Work { log: text })
}

// A change of log that she has yet to agree to, and what it would do to her decisions.
pub type Move { from: Work, missed: Work, to: Text, pub readonly carryover: Carryover }

pub fn Move.has_missed_decisions(self) -> Bool { @missed.decided().count() > 0 }

pub fn move_to(text: Str) -> Move {
  missed = missed_work()
  theirs = incident_in(read_log(missed.log, is_saved: true))
  pool = Pool(
    Tab { incident: @incident, decided: @decided },
    Tab { incident: theirs, decided: missed.decided() },
  )
  carryover = carry_over(pool, incident_in(read_log(text, is_saved: true)))
  Move { from: @work, missed, to: text, carryover }
}

// Whether what's saved is still what the move was worked out from.
pub fn is_current(move: Move) -> Bool {
  @slot.read_again()
  move.from == @work and move.missed == missed_work()
}

pub fn open_keeping(move: Move) {
  kept = move.carryover.kept
  @history.clear()
  store(Work { log: move.to, decisions: kept.choices, closings: kept.closings })
}

// Returns false if the tab had to catch up instead.
pub fn decide(event: Event, choice: Choice) -> Bool {
  revise(it => it = with_choice(it, event, choice))
}

pub fn clear_decision(event: Event) -> Bool { revise(it => it = with_choice(it, event, none)) }

pub fn take_advice() {
  advised = queue.after_taking_all(@incident, @choices)
  _ = revise(it => it.choices = advised)
}

// Returns false if the tab had to catch up instead.
pub fn close(account: Str, wanted: [Field]) -> Bool {
  revise(it => it = with_closing(it, account, wanted))
}

pub fn close_all() {
  closed = after_closing_all(@incident, @decided)
  _ = revise(it => it = closed)
}

pub fn remove_closing(account: Str) { _ = revise(it => _ = it.closings.swap_remove(account)) }

pub fn undo() {
  if not is_up_to_date() { return }
  var next = copy @decided
  if @history.undo(edit next) { save(next) }
}

pub fn redo() {
  if not is_up_to_date() { return }
  var next = copy @decided
  if @history.redo(edit next) { save(next) }
}

fn revise(change: fn(edit Decided)) -> Bool {
  if not is_up_to_date() { return false }
  var next = copy @decided
  @history.change(edit next, change)
  save(next)
  true
}

// A tab that was asleep may have missed another's saves. If so, it catches up and does no more,
// since what she saw was out of date.
fn is_up_to_date() -> Bool {
  shown = copy @work
  @slot.read_again()
  @work == shown
}

fn save(next: Decided) {
  revised = Work { log: @log, decisions: next.choices, closings: next.closings }

  // A tab with unsaved work can't catch up without losing it, nor save without erasing the other's.
  if @unsaved is some(own) and missed_count() > 0 {
    @unsaved = Unsaved { work: revised, superseded: own.superseded, is_held_back: true }
  } else {
    store(revised)
  }
}

// Replaces whatever is saved.
fn store(next: Work) {
  @slot.set(next)
  @unsaved = if @slot.has_failed {
    Unsaved { work: next, superseded: Storage.get(:local, storage_key) }
  } else {
    none
  }
}
