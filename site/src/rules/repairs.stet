// Turns decisions into the repair list, and judges each account by what that list would leave.
import time
import ./advice { Choice, change_for }
import ./closing { Closing, Closings, closes, closing_for }
import ./correction_ids { event_corrected_by, unused_substitute_prefix }
import ./events { Event, are_in_time_order, has_succeeded, have_distinct_ids }
import ./history { History }
import ./incident { Failure, Incident }
import ./subscription {
  Change, Field, Patch, Status, Subscription, applied, brings_back, correction,
}

// What has been chosen for each failure, by its event's id.
pub type Choices = Map<Text, Choice>

// All that she has decided about a log. Undo goes back over it as one.
pub data Decided { choices: Choices = Map(), closings: Closings = Map() }

pub fn Decided.count(self) -> Int { @choices.size + @closings.size }

pub type Repair {
  // The id to send it under. A replay keeps the event's own, and a correction has a new one.
  pub readonly id: Text,
  pub readonly event: Event,
  pub readonly change: Change,
  pub readonly is_replay: Bool,
}
  claim if @is_replay { @id == @event.id and @change == @event.change }
  claim if not @is_replay { @change.kind == :corrected }

// An event, and what's sent to its account in order to repair it.
pub spec data Sending { event: Event, change: Change }

// What these choices send for these failures, in order.
pub spec fn sendings(failures: [Failure], choices: Choices) -> [Sending] {
  last = failures.last() else return []
  earlier = sendings(failures[..failures.size - 1], choices)
  change = change_for(last, choices.get(last.event.id) else :drop) else return earlier
  earlier + [Sending { event: last.event, change }]
}

pub fn repair_list(incident: Incident, choices: Choices) -> List<Repair> {
  // Whatever has been decided, nothing is sent under an id that has succeeded, or sent twice.
  claim every repair in result { not has_succeeded(incident.log, repair.id) }
  claim every later in 0..result.size {
    every earlier in 0..later { result[earlier].id != result[later].id }
  }

  claim every later in 0..result.size {
    every earlier in 0..later {
      result[earlier].event.happened <= result[later].event.happened
    }
  }

  // So no closing correction can have one of these ids.
  claim every repair in result { incident.ids.has(repair.id) or repair.id.starts_with("fix") }

  // So a later log shows which event a correction was for.
  claim every repair in result {
    repair.is_replay or event_corrected_by(repair.id) == repair.event.id
  }

  // The list has what was chosen, and nothing else.
  claim every repair in result {
    choices.get(repair.event.id)
      == if repair.is_replay { Choice.replay } else { Choice.correct(repair.change.patch) }
  }

  claim every failure in incident.failures {
    if choices.get(failure.event.id) is some(choice)
        and change_for(failure, choice) is some(change) {
      any repair in result { repair.event == failure.event and repair.change == change }
    }
  }

  claim result.map(repair => Sending { event: repair.event, change: repair.change })
    == sendings(incident.failures, choices)

  prefix = unused_substitute_prefix(incident.events)
  failures = incident.failures
  prove have_distinct_ids(failures.map(failure => failure.event))
  prove are_in_time_order(failures.map(failure => failure.event))
  prove every failure in failures { not failure.event.id.starts_with(prefix) }
  repairs = failures.filter_map(failure => repair_for(failure, choices, prefix))

  // Without this step, the claim about `event_corrected_by` takes a long search.
  prove every failure in failures {
    if repair_for(failure, choices, prefix) returns found {
      if found is some(repair) and not repair.is_replay {
        event_corrected_by(repair.id) == repair.event.id
      }
    }
  }

  // Without this induction, the claim about `sendings` takes a long search.
  proof sends_in_order(failures, choices, prefix)
  repairs
}

proof fn sends_in_order(failures: [Failure], choices: Choices, prefix: Str) {
  require every failure in failures { repair_for(failure, choices, prefix) returns _ }
  claim failures
      .filter_map(failure => repair_for(failure, choices, prefix))
      .map(repair => Sending { event: repair.event, change: repair.change })
    == sendings(failures, choices)

  if failures.size > 0 {
    sends_in_order(failures[..failures.size - 1], choices, prefix)
  }
}

fn repair_for(failure: Failure, choices: Choices, prefix: Str) -> Repair? {
  event = failure.event
  choice = try choices.get(event.id)
  change = try change_for(failure, choice)
  is_replay = choice == :replay
  Repair { id: if is_replay { event.id } else { prefix + event.id }, event, change, is_replay }
}

// What an account holds once these steps have run from the top.
pub spec fn after_running(incident: Incident, steps: [Repair], account: Str) -> Subscription {
  own = steps.filter(step => step.event.account == account)
  present = incident.histories.get(account)?.present else Subscription {}
  applied(present, own.map(step => step.change))
}

// Whether a step, run straight after `earlier`, revives a subscription that was canceled later.
// This spells the rule out from the log's events, and shares none of the advice's helpers.
pub spec fn would_revive(incident: Incident, earlier: [Repair], step: Repair) -> Bool {
  after_running(incident, earlier, step.event.account).status == Status.canceled
    and brings_back(step.change)
    and any other in incident.events {
      other.account == step.event.account
        and (other.happened >= step.event.happened
          or other.is_date_only and time.date(other.happened) == time.date(step.event.happened))
        and (other.change.kind == :canceled or other.change.patch.status == Status.canceled)
    }
}

pub table Verdict | label: Str {
  differs         | "Still differs"
  repaired        | "Repaired"
  already_right   | "Already right"
}

// Where an account stands once its repairs have run, and then its closing correction.
pub type Outcome {
  pub readonly account: Text,
  pub readonly present: Subscription,
  pub readonly repairs: List<Repair>,
  pub readonly unclosed: Subscription,
  pub readonly closing: Closing?,
  pub readonly final: Subscription,
  pub readonly proper: Subscription,
  pub readonly verdict: Verdict,
}
  claim @unclosed == applied(@present, @repairs.map(repair => repair.change))
  claim if @closing is some(closing) {
    closing.account == @account and @final == @unclosed.after(correction(closing.patch))
  } else {
    @final == @unclosed
  }
  claim (@verdict == :differs) == (@final != @proper)
  claim (@verdict == :already_right) == (@present == @proper and @final == @proper)

// Its closing correction sets just those of the values that she wants that it can, under a new id.
spec fn is_closed_as_wanted(
  incident: Incident,
  history: History,
  closings: Closings,
  outcome: Outcome,
) -> Bool {
  wanted = closings.get(outcome.account) else return outcome.closing is none
  closes(history, outcome.unclosed, wanted, outcome.closing?.patch else Patch {})
    and (if outcome.closing is some(closing) { not incident.ids.has(closing.id) })
}

fn judge(
  incident: Incident,
  history: History,
  take repairs: List<Repair>,
  closings: Closings,
) -> Outcome {
  claim result.account == history.account and result.repairs == repairs
  claim result.present == history.present and result.proper == history.proper
  claim is_closed_as_wanted(incident, history, closings, result)

  (account, present, proper) = (history.account, history.present, history.proper)
  unclosed = present.after_all(repairs.map(repair => repair.change))
  closing: Closing? = if closings.get(account) is some(wanted) {
    closing_for(history, unclosed, wanted, incident.ids)
  } else {
    none
  }

  final = if closing is some(it) { unclosed.after(correction(it.patch)) } else { unclosed }
  verdict: Verdict = if final != proper {
    :differs
  } else if present != proper {
    :repaired
  } else {
    :already_right
  }

  Outcome { account, present, repairs, unclosed, closing, final, proper, verdict }
}

pub fn outcomes(
  incident: Incident,
  repairs: [Repair],
  closings: Closings = Map(),
) -> List<Outcome> {
  claim result.map(outcome => outcome.account) == incident.histories.keys()
  claim every outcome in result {
    outcome.present == incident.histories[outcome.account].present
      and outcome.proper == incident.histories[outcome.account].proper
      and outcome.repairs == repairs.filter(repair => repair.event.account == outcome.account)
  }

  claim every outcome in result {
    is_closed_as_wanted(incident, incident.histories[outcome.account], closings, outcome)
  }

  by_account = repairs.group_by(repair => repair.event.account)
  incident.histories.keys().map(
    account => judge(
      incident,
      incident.histories[account],
      by_account.get(account) else [],
      closings,
    )
  )
}

// The end of the list, which follows all of `repair_list`.
pub fn closing_list(results: [Outcome]) -> List<Closing> {
  claim is_permutation(result, results.filter_map(outcome => outcome.closing))
  claim result.is_sorted_by(closing => closing.account)

  results.filter_map(outcome => outcome.closing).sorted_by(closing => closing.account)
}

pub fn Decided.results(self, incident: Incident) -> List<Outcome> {
  outcomes(incident, repair_list(incident, @choices), @closings)
}

// Makes a choice, or clears it. The page and its previews both go through this.
pub fn with_choice(take decided: Decided, event: Event, choice: Choice?) -> Decided {
  claim result.choices.get(event.id) == choice
  claim every other: Text {
    if other != event.id {
      result.choices.get(other) == (old decided).choices.get(other)
    }
  }

  // A change removes its account's closing correction, and no other.
  claim every account: Text {
    if account == event.account and (old decided).choices.get(event.id) != choice {
      not result.closings.has(account)
    } else {
      result.closings.get(account) == (old decided).closings.get(account)
    }
  }

  if decided.choices.get(event.id) == choice { return decided }
  _ = decided.closings.swap_remove(event.account)
  if choice is some(made) {
    decided.choices[event.id] = made
  } else {
    _ = decided.choices.swap_remove(event.id)
  }

  decided
}

// Where a failure's account would stand with this choice, and the other decisions as they are.
pub fn foresee(incident: Incident, take decided: Decided, event: Event, choice: Choice) -> Outcome {
  // It's the very outcome that the account has once the choice is made.
  claim result.account == event.account
  claim if with_choice(old decided, event, choice).results(incident) returns all { all.has(result) }

  outcome_of(incident, with_choice(decided, event, choice), event.account)
}

// Adds a closing correction. The page and its preview both go through this.
pub fn with_closing(take decided: Decided, account: Str, wanted: [Field]) -> Decided {
  decided.closings[account] = wanted
  decided
}

// Where an account would stand with a closing correction for these values.
pub fn foresee_closing(
  incident: Incident,
  take decided: Decided,
  account: Str,
  wanted: [Field],
) -> Outcome {
  claim result.account == account
  claim if with_closing(old decided, account, wanted).results(incident) returns all {
    all.has(result)
  }

  outcome_of(incident, with_closing(decided, account, wanted), account)
}

fn outcome_of(incident: Incident, decided: Decided, account: Str) -> Outcome {
  steps = repair_list(incident, decided.choices)
  repairs = steps.filter(repair => repair.event.account == account)
  judge(incident, incident.histories[account], repairs, decided.closings)
}
