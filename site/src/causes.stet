// Why an account might still differ from its proper order, in sentences.
import ./rules/closing { closable, obstacle }
import ./rules/history { History }
import ./rules/queue { Entry }
import ./rules/verdicts { Outcome }
import ./words

// Each value that's wrong, such as "Seats: 26, should be 23".
pub fn gaps(outcome: Outcome) -> List<Text> {
  outcome.final.differences(outcome.proper).map(
    field => "{field.label}: {words.value(outcome.final, field)}, should be {words.value(outcome.proper, field)}"
  )
}

// `entries` are the account's own.
pub fn likely_causes(history: History, entries: [Entry]) -> List<Text> {
  var found = List<Text>()
  undecided = entries.count(entry => entry.choice is none)
  if undecided > 0 {
    found.push("{undecided.with_noun("failure is", "failures are")} undecided.")
  }

  for entry in entries {
    if entry.is_against_advice() {
      found.push("The choice for {entry.id()} isn't the advised one.")
    }

    if entry.advice.reason != :would_revive { continue }
    if entry.failure.is_canceled_sometime_that_day() {
      found.push("{entry.id()} is on the same day as a cancellation, so check which came first.")
    } else if entry.failure.is_tied_with_cancellation() {
      found.push("{entry.id()} has the same time as a cancellation, so check which came first.")
    }
  }

  for event in history.repeated() {
    found.push("{event.id} was applied {words.times(event.successes)}.")
  }

  for event in history.overtaken() { found.push("{event.id} was applied after later events.") }
  for event in history.events {
    if event.successes > 0 and event.change.is_correction() {
      found.push("{event.id} is an earlier correction.")
    }
  }

  found
}

// Why a closing correction can't set some of the values that differ.
pub fn left_alone(history: History, outcome: Outcome) -> List<Text> {
  var found = List<Text>()
  before = outcome.unclosed
  wrong = before.differences(outcome.proper)
  unknown =
    wrong.filter(field => obstacle(history, before, field) is some(:unknown_in_proper_order))
  if not unknown.is_empty() {
    found.push(
      "The proper order leaves the {words.field_names(unknown)} unknown, which no step can restore."
    )
  }

  if wrong.any(field => obstacle(history, before, field) is some(:no_comeback)) {
    found.push(
      "The status is left alone, since the log doesn't show that the customer came back. "
        + "That takes a signup, reactivation or change of plan that wasn't canceled later."
    )
  }

  found
}

// Why a differing account has no closing correction on offer, or why one doesn't mend it all.
pub fn closing_notes(history: History, outcome: Outcome, entries: [Entry]) -> List<Text> {
  if entries.any(entry => entry.choice is none) {
    return ["It can't have a closing correction until every failure is decided."]
  }

  (notes, unset) = (left_alone(history, outcome), closable(history, outcome.final))
  if outcome.closing is none and unset.is_empty() {
    ["It can't have a closing correction."] + notes
  } else if outcome.closing is not none and not unset.is_empty() {
    ["You left the {words.field_names(unset)} out of its closing correction."] + notes
  } else {
    notes
  }
}
