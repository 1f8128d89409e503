// The ids under which corrections are sent. There are two forms:
//
//   fix1_e3       a substitute for the event e3
//   close1_acme   the closing correction for the account acme
//
// The number is a round, which goes up where the log already has an id from an earlier one.
import ./events { Event }

// The event that an id would correct, if it has the form of a substitute's.
pub fn event_corrected_by(id: Str) -> Str? { subject_of(id, "fix") }

pub fn is_substitute_id(id: Str) -> Bool { event_corrected_by(id) is not none }

// The account that an id would close, if it has the form of a closing correction's.
pub fn account_closed_by(id: Str) -> Str? { subject_of(id, "close") }

// What follows the word and the round.
fn subject_of(id: Str, word: Str) -> Str? {
  (round, subject) = (try id.strip_prefix(word)).cut('_')
  if round.parse_digits(10) is none { none } else { subject }
}

// All of a list's substitutes share a round: the first that no event of the log has.
pub fn unused_substitute_prefix(events: [Event]) -> Text {
  claim every event in events { not event.id.starts_with(result) }
  claim result.starts_with("fix")
  claim every id: Text {
    if (result + id).size <= Size.max_items() { event_corrected_by(result + id) == id }
  }

  var round = 1
  loop {
    invariant round >= 1

    prefix = "fix{round}_"
    if not events.any(event => event.id.starts_with(prefix)) { return prefix }
    round += 1
  }
}

// Each closing correction has a round of its own: the first that gives it a new id.
pub fn unused_closing_id(account: Str, taken: Set<Text>) -> Text {
  claim not taken.has(result) and account_closed_by(result) == account

  var round = 1
  loop {
    invariant round >= 1

    id = "close{round}_{account}"
    if not taken.has(id) { return id }
    round += 1
  }
}
