// A slow, plain model of the vendor, written from the brief and the first screen's guide. It shares
// the rules' types and none of their functions, so that one slip can't change both.
import ./advice { Choice }
import ./events { Delivery }
import ./repairs { Repair }
import ./subscription { Change, Field, Patch, Status, Subscription }

pub fn handled(take state: Subscription, change: Change) -> Subscription {
  match change.kind {
    :created | :renewed | :reactivated => state.status = Status.active
    :upgraded | :downgraded => if state.status is not some(:past_due) {
      state.status = Status.active
    }
    :payment_failed => if not is_canceled(state) { state.status = Status.past_due }
    :canceled => state.status = Status.canceled
    :corrected => if change.patch.status is some(status) { state.status = status }
    :seats_changed => {}
  }

  if change.patch.plan is some(plan) { state.plan = plan }
  if change.patch.paid_through is some(date) { state.paid_through = date }
  state.seats = match (state.seats, change.patch.seats) {
    (:total(held), :shift(more)) => :total(if held + more < 0 { 0 } else { held + more })
    (:shift(held), :shift(more)) => :shift(held + more)
    (_, :total(count)) => :total(count)
  }

  state
}

pub fn is_canceled(state: Subscription) -> Bool { state.status is some(:canceled) }

pub fn cancels(change: Change) -> Bool {
  change.kind is :canceled or change.patch.status is some(:canceled)
}

fn played(lines: [Delivery], account: Str) -> Subscription {
  var state = Subscription {}
  for line in lines {
    if line.account == account { state = handled(state, line.change) }
  }

  state
}

// One line for each event, in the proper order.
pub fn first_lines(log: [Delivery]) -> List<Delivery> {
  var found = List<Delivery>()
  for line in log {
    if not found.any(it => it.id == line.id) {
      found.push(log.filter(it => it.id == line.id).sorted_by(it => it.happened)[0])
    }
  }

  found.sorted_by(line => line.happened)
}

pub fn went_through(log: [Delivery], id: Str) -> Bool {
  log.any(line => line.id == id and line.has_succeeded)
}

// An account's successes in the order they ran. The retries that have no time of their own are put
// in among the rest, each just after the last that's on an earlier line or has an earlier time.
pub fn as_run(log: [Delivery], account: Str) -> List<Delivery> {
  var order = List<Int>(), retries = List<Int>()
  for number, line in log {
    if line.account != account or not line.has_succeeded { continue }
    is_repeat = log[..number].any(it => it.id == line.id and it.happened == line.happened)
    if is_repeat and not line.has_processed_at { retries.push(number) } else { order.push(number) }
  }

  order.sort_by(number => log[number].processed)
  for retry in retries {
    last = order.find_last_where(it => it < retry or log[it].processed < log[retry].happened)
    order.insert((last else -1) + 1, retry)
  }

  order.map(number => log[number])
}

pub fn present(log: [Delivery], account: Str) -> Subscription {
  played(as_run(log, account), account)
}

pub fn proper(log: [Delivery], account: Str) -> Subscription {
  played(first_lines(log).filter(line => line.change.kind is not :corrected), account)
}

// What it would hold now if its losses were all that had gone wrong.
pub fn with_only_losses(log: [Delivery], account: Str) -> Subscription {
  proper(log.filter(line => went_through(log, line.id)), account)
}

// What an account holds once these steps have run from the top.
pub fn after_running(log: [Delivery], steps: [Repair], account: Str) -> Subscription {
  var state = present(log, account)
  for step in steps {
    if step.event.account == account { state = handled(state, step.change) }
  }

  state
}

// The last instant at which an event could have happened, going by the lines that it dates from.
pub fn at_the_latest(log: [Delivery], event: Delivery) -> Moment {
  is_vague = log.any(it => it.id == event.id and it.happened == event.happened and it.is_date_only)
  if is_vague { event.happened + 24h - 1ms } else { event.happened }
}

// Whether the event's account has a cancellation that could be at its time or later, even one that
// failed.
pub fn is_canceled_later(log: [Delivery], id: Str) -> Bool {
  events = first_lines(log)
  event = events.first_where(it => it.id == id) else panic("the event is in the log")
  events.any(
    it => it.account == event.account
      and cancels(it.change)
      and at_the_latest(log, it) >= event.happened
  )
}

// Whether the step, run straight after these, revives a subscription that was canceled later.
pub fn revives_after(log: [Delivery], earlier: [Repair], step: Repair) -> Bool {
  before = after_running(log, earlier, step.event.account)
  is_canceled_later(log, step.event.id)
    and is_canceled(before)
    and not is_canceled(handled(before, step.change))
}

// The ids of the first cancellation and renewal that make an account "renewed after canceling".
pub fn renewed_after_canceling(log: [Delivery], account: Str) -> List<Text> {
  events = first_lines(log).filter(it => it.account == account and it.change.kind is not :corrected)
  for position, event in events {
    before = events[..position]
    if event.change.kind is not :renewed or not is_canceled(played(before, account)) { continue }
    last = before.last_where(it => cancels(it.change)) else panic("something canceled it")
    if not (went_through(log, last.id) and went_through(log, event.id)) {
      return [last.id, event.id]
    }

    ran = as_run(log, account)
    first = ran.find_where(it => it.id == event.id) else panic("it went through")
    if not is_canceled(played(ran[..first], account)) { return [last.id, event.id] }
  }

  []
}

// Whether the account has a signup, reactivation or change of plan that isn't canceled later.
pub fn came_back(log: [Delivery], account: Str) -> Bool {
  log.any(
    line => line.account == account
      and line.change.kind is :created | :reactivated | :upgraded | :downgraded
      and not is_canceled_later(log, line.id)
  )
}

// All that a closing correction can set, for an account that holds `before` after its other steps.
pub fn closing(log: [Delivery], before: Subscription, account: Str) -> Patch {
  goal = proper(log, account)
  var patch = Patch {}
  if before.status != goal.status { patch.status = goal.status }
  if before.plan != goal.plan { patch.plan = goal.plan }
  if before.paid_through != goal.paid_through { patch.paid_through = goal.paid_through }
  if before.seats != goal.seats {
    match (before.seats, goal.seats) {
      (_, :total(count)) => patch.seats = :total(count)
      (:shift(held), :shift(due)) => patch.seats = :shift(due - held)
      (:total(_), :shift(_)) => {}
    }
  }

  is_dead = is_canceled(before) or is_canceled(present(log, account))
  if is_dead and not is_canceled(goal) and not came_back(log, account) { patch.status = none }
  patch
}

// Whether the id stands for one event in both logs.
pub fn is_same_event(log: [Delivery], newer: [Delivery], id: Str) -> Bool {
  was = first_lines(log).first_where(it => it.id == id) else return false
  now = first_lines(newer).first_where(it => it.id == id) else return false
  (was.account, was.happened, was.change) == (now.account, now.happened, now.change)
    and at_the_latest(log, was) == at_the_latest(newer, now)
}

// Whether a choice that she made about `log` still stands once she has pasted `newer`.
pub fn keeps_choice(log: [Delivery], newer: [Delivery], id: Str, choice: Choice) -> Bool {
  has_run = match choice {
    :replay => went_through(newer, id)
    :drop => false
    :correct(_) =>
      [id, "fix1_{id}"].any(it => went_through(newer, it) and not went_through(log, it))
  }

  is_same_event(log, newer, id)
    and not has_run
    and newer.any(line => line.id == id and not line.has_succeeded)
}

// Whether a closing correction for these values does, given the ids and the steps that are kept.
pub fn keeps_closing(
  newer: [Delivery],
  decided: [Text],
  steps: [Repair],
  account: Str,
  wanted: [Field],
) -> Bool {
  patch = closing(newer, after_running(newer, steps, account), account)
  newer.all(line => line.account != account or line.has_succeeded or decided.has(line.id))
    and wanted.any(field => match field {
      :status => patch.status is not none
      :plan => patch.plan is not none
      :seats => patch.seats is not :shift(0)
      :paid_through => patch.paid_through is not none
    })
}
