// What to recommend for one failure, given what its account holds when its turn comes.
import json { Json }
import ./incident { Failure }
import ./subscription {
  Change, Field, Patch, Seats, Subscription, adds_up, brings_back, correction,
}

pub type Choice = replay | drop | correct(Patch)

pub Choice is Json

pub type Reason =
  | already_succeeded
  | would_revive
  // A replay would leave these fields wrong.
  | overtaken(List<Field>)
  | changes_nothing
  | still_fits

pub data Advice {
  choice: Choice,
  reason: Reason,
  // What the account lacks because of this failure.
  missing: Patch,
}

// What a choice sends to the account, if anything.
pub fn change_for(failure: Failure, choice: Choice) -> Change? {
  match choice {
    :replay => if failure.event.successes > 0 { none } else { failure.event.change }
    :drop => none
    :correct(patch) => correction(patch)
  }
}

pub fn state_after(failure: Failure, before: Subscription, choice: Choice) -> Subscription {
  change = change_for(failure, choice) else return before
  before.after(change)
}

// The present state counts as well as `before`, since the repairs between them may yet be undone.
pub fn revives(failure: Failure, before: Subscription, choice: Choice) -> Bool {
  claim result == not keeps_canceled(failure, before, choice)

  change = change_for(failure, choice) else return false
  failure.later_cancellation is not none
    and (before.is_revived_by(change) or failure.present.is_revived_by(change))
}

// If a subscription was canceled later, and still is, this choice doesn't bring it back.
pub spec fn keeps_canceled(failure: Failure, before: Subscription, choice: Choice) -> Bool {
  change = change_for(failure, choice) else return true
  if failure.later_cancellation is not none and brings_back(change) {
    not before.is_canceled() and not failure.present.is_canceled()
  } else {
    true
  }
}

// Whether an account that went from `before` to `after` got back what this loss took from it: each
// value that the event has a bearing on, unless that's proper already.
pub spec fn makes_up_for(failure: Failure, before: Subscription, after: Subscription) -> Bool {
  (goal, proper) = (failure.with_it, failure.proper)
  is_held_back = if goal.is_canceled() {
    not proper.is_canceled()
  } else {
    failure.later_cancellation is not none
      and (before.is_canceled() or failure.present.is_canceled())
  }

  every field: Field {
    if before.agrees_on(field, proper) {
      after.agrees_on(field, proper)
    } else if field == :seats {
      adds_up(before.seats, failure.owed_seats, after.seats)
    } else if field == :status and is_held_back {
      after.status == before.status
    } else if goal.agrees_on(field, failure.without_it) or goal.agrees_on(field, Subscription {}) {
      after.agrees_on(field, goal) or after.agrees_on(field, before)
    } else {
      after.agrees_on(field, goal)
    }
  }
}

pub fn advise(failure: Failure, before: Subscription) -> Advice {
  claim if failure.event.successes > 0 { result.choice == :drop }

  // No advice, whether a replay or a correction, revives a subscription that was canceled later.
  claim keeps_canceled(failure, before, result.choice)
  claim every state in [before, failure.present] {
    if state_after(failure, state, result.choice) returns next {
      if failure.later_cancellation is not none and state.is_canceled() { next.is_canceled() }
    }
  }

  // Nor does it cancel, even for a moment, a subscription that should end up live.
  claim if state_after(failure, before, result.choice).is_canceled() {
    before.is_canceled() or failure.proper.is_canceled()
  }

  // Taking the advice never spoils a value that's already right.
  claim every field: Field {
    if before.agrees_on(field, failure.proper) {
      state_after(failure, before, result.choice).agrees_on(field, failure.proper)
    }
  }

  // It makes up for the loss, and by a replay whenever one would safely do just as well.
  claim if failure.event.successes == 0 {
    makes_up_for(failure, before, state_after(failure, before, result.choice))
  }

  claim if result.choice is :correct(_) {
    revives(failure, before, :replay)
      or state_after(failure, before, :replay) != state_after(failure, before, result.choice)
  }

  if failure.event.successes > 0 {
    return Advice { choice: :drop, reason: :already_succeeded, missing: Patch {} }
  }

  missing = missing_from(before, failure)
  wrong = state_after(failure, before, :replay).differences(before.after(correction(missing)))
  instead: Choice = if missing.is_empty() { :drop } else { :correct(missing) }
  if revives(failure, before, :replay) {
    Advice { choice: instead, reason: :would_revive, missing }
  } else if not wrong.is_empty() {
    Advice { choice: instead, reason: :overtaken(wrong), missing }
  } else if missing.is_empty() {
    Advice { choice: :drop, reason: :changes_nothing, missing }
  } else {
    Advice { choice: :replay, reason: :still_fits, missing }
  }
}

// The part of the event's effect that later events have left standing, and the account lacks.
fn missing_from(before: Subscription, failure: Failure) -> Patch {
  goal = failure.with_it
  stays_canceled = failure.later_cancellation is not none
    and (before.is_canceled() or failure.present.is_canceled())

  // A cancellation that a later step would have to undo is skipped, since that step may never run.
  may_set_status = if goal.is_canceled() {
    failure.proper.is_canceled()
  } else {
    not stays_canceled
  }

  Patch {
    status: if may_set_status and lacks(:status, before, failure) { goal.status } else { none },
    plan: if lacks(:plan, before, failure) { goal.plan } else { none },
    seats: missing_seats(before.seats, failure),
    paid_through: if lacks(:paid_through, before, failure) { goal.paid_through } else { none },
  }
}

// A field that the event has no bearing on is left to the failure that does.
fn lacks(field: Field, before: Subscription, failure: Failure) -> Bool {
  has_bearing = not failure.with_it.agrees_on(field, failure.without_it)
    or not before.after(failure.event.change).agrees_on(field, before)
  has_bearing
    and not before.agrees_on(field, failure.with_it)
    and not before.agrees_on(field, failure.proper)
}

fn missing_seats(before: Seats, failure: Failure) -> Seats {
  goal = before.then(failure.owed_seats)
  if before == goal or before == failure.proper.seats { return :shift(0) }
  if goal is :total(_) { goal } else { failure.owed_seats }
}
