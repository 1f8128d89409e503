// Moves from one log to another, which may cost her decisions in this tab or in another.
import ./desk
import ./log/reading { read_log }
import ./rules/decisions { Decided }
import ./rules/incident { Incident }
import ./rules/keeping { Carryover, carry_over }
import ./rules/pool { Pool, Tab }
import ./saving { Work }

// A change of log that she has yet to agree to, and what it would do to her decisions.
pub type Move { from: Work, missed: Work, to: Text, pub readonly carryover: Carryover }

pub fn Move.has_missed_decisions(self) -> Bool { @missed.has_decisions() }

// Catches up with what's saved, and then gives the move that she has to be asked about. It's none
// if no decision is at stake.
pub fn catch_up_and_plan(text: Str) -> Move? {
  _ = saving.catch_up()
  missed = saving.missed_work()
  is_at_stake = missed.has_decisions() or text != desk.log and saving.work.has_decisions()
  if not is_at_stake { return none }
  pool = Pool(
    Tab { incident: desk.incident, decided: desk.decided },
    Tab { incident: incident_as_saved(missed.log), decided: missed.decided.value },
  )
  Move { from: saving.work, missed, to: text, carryover: carry_over(pool, incident_as_saved(text)) }
}

// Even a log that has just been pasted is read as the desk will read it once it's saved, so that
// the question's counts are what she gets. The log's screen has already made its stricter check.
fn incident_as_saved(log: Str) -> Incident { desk.incident_in(read_log(log, is_saved: true)) }

// Catches up with what's saved, and returns whether that's still what the move was planned from.
pub fn catch_up_and_recheck(move: Move) -> Bool {
  _ = saving.catch_up()
  move.from == saving.work and move.missed == saving.missed_work()
}

// Starts over, with no decisions.
pub fn open(text: Str) {
  if text == desk.log and not saving.has_missed_decisions() { return }
  saving.replace_work(text, Decided {})
}

pub fn open_keeping(move: Move) { saving.replace_work(move.to, move.carryover.kept) }
