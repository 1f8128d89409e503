// The proof that taking all the advice mends an account. It follows the account's events in order,
// and shows that each value is then either proper or what the losses restored so far would give.
import ./advice { makes_up_for }
import ./decisions { Choices }
import ./events { Event, have_distinct_ids }
import ./history { History }
import ./incident { Failure, Incident, is_weighed_in }
import ./queue { Entry, are_in_turn, changes_for }
import ./queue_promises { list_follows_queue }
import ./repairs { after_running, repair_list }
import ./subscription { Field, Subscription, applied, is_known }

// Whether all the advice is sure to leave this value proper.
pub spec fn is_sure_to_mend(history: History, field: Field) -> Bool {
  (present, with_only_losses) = (history.present, history.restored[0])
  has_bearing = not with_only_losses.agrees_on(field, history.proper)
  present.agrees_on(field, history.proper) or match field {
    :plan | :paid_through => has_bearing
    :status => has_bearing and not present.is_canceled()
    :seats => if history.seats_owed_from is none {
      present.seats == with_only_losses.seats
    } else {
      is_known(present, :seats)
        and is_known(with_only_losses, :seats)
        and any event in history.events {
          event.successes == 0 and event.change.patch.seats != :shift(0)
        }
    }
  }
}

// Where a value stands once the events before `position` have had their advice taken.
spec fn is_on_course(history: History, position: Int, state: Subscription, field: Field) -> Bool {
  if not 0 <= position <= history.events.size { return false }
  if state.agrees_on(field, history.proper) { return true }
  if history.present.agrees_on(field, history.proper) { return false }
  (so_far, with_only_losses) = (history.restored[position], history.restored[0])
  match field {
    :plan | :paid_through =>
      state.agrees_on(field, so_far) or so_far.agrees_on(field, with_only_losses)
    :status => not state.is_canceled()
      and (state.status == so_far.status
        or so_far.status == with_only_losses.status
        or so_far.is_canceled() and not history.proper.is_canceled())
    :seats => (not is_known(history.present, :seats) or is_known(so_far, :seats))
      and state.seats
        == if position <= (history.seats_owed_from else -1) {
          history.present.seats
        } else {
          so_far.seats
        }
  }
}

proof fn advice_keeps_course(
  history: History,
  failure: Failure,
  before: Subscription,
  after: Subscription,
  field: Field,
) {
  require is_weighed_in(failure, history) and makes_up_for(failure, before, after)
  require failure.present == history.present and failure.proper == history.proper
  require is_sure_to_mend(history, field) and is_on_course(history, failure.position, before, field)
  claim is_on_course(history, failure.position + 1, after, field)
}

proof fn course_ends_proper(history: History, state: Subscription, field: Field) {
  require is_sure_to_mend(history, field)
    and is_on_course(history, history.events.size, state, field)
  claim state.agrees_on(field, history.proper)
}

// The account's state after the first `turn` entries.
spec fn state_at(queue: [Entry], turn: Int, history: History) -> Subscription {
  last = queue.get(turn - 1) else return history.present
  if last.failure.event.account == history.account {
    last.after
  } else {
    state_at(queue, turn - 1, history)
  }
}

proof fn state_is_applied(queue: [Entry], turn: Int, history: History) {
  require 0 <= turn <= queue.size and are_in_turn(queue)
  require every entry in queue {
    entry.failure.event.account != history.account or entry.failure.present == history.present
  }

  claim state_at(queue, turn, history)
    == applied(history.present, changes_for(queue[..turn], history.account))

  if turn > 0 { state_is_applied(queue, turn - 1, history) }
}

pub spec fn takes_all_advice(queue: [Entry], account: Str) -> Bool {
  every entry in queue {
    entry.failure.event.account != account
      or entry.choice == entry.advice.choice and entry.expected == entry.before
  }
}

// Where a filter puts an event that it keeps.
proof fn kept_at(events: [Event], at: Int, keeps: fn(Event) -> Bool) {
  require 0 <= at < events.size and keeps(events[at])
  claim events.filter(keeps).get(events[..at].count(keeps)) == events[at]

  if at < events.size - 1 { kept_at(events[..events.size - 1], at, keeps) }
}

proof fn own_ids_differ(events: [Event], account: Str) {
  require have_distinct_ids(events)
  claim have_distinct_ids(events.filter(it => it.account == account))

  if events.size > 0 { own_ids_differ(events[..events.size - 1], account) }
}

// The induction, over the first `done` events of the whole log.
proof fn stays_on_course(
  incident: Incident,
  queue: [Entry],
  history: History,
  field: Field,
  done: Int,
) {
  require queue.map(entry => entry.failure) == incident.failures and are_in_turn(queue)
  require incident.histories.get(history.account) == history
    and takes_all_advice(queue, history.account)
  require is_sure_to_mend(history, field) and 0 <= done <= incident.events.size
  claim is_on_course(
    history,
    incident.events[..done].count(it => it.account == history.account),
    state_at(queue, incident.events[..done].count(it => it.failures > 0), history),
    field,
  )

  if done > 0 {
    stays_on_course(incident, queue, history, field, done - 1)
    event = incident.events[done - 1]
    position = incident.events[..done - 1].count(it => it.account == history.account)
    turn = incident.events[..done - 1].count(it => it.failures > 0)
    state = state_at(queue, turn, history)
    if event.failures > 0 { kept_at(incident.events, done - 1, it => it.failures > 0) }
    prove if event.failures > 0 { turn < queue.size and queue[turn].failure.event == event }
    if event.account == history.account {
      kept_at(incident.events, done - 1, it => it.account == history.account)
      prove position < history.events.size and history.events[position] == event
      if event.failures > 0 {
        entry = queue[turn]
        state_is_applied(queue, turn, history)
        prove entry.before == state
        own_ids_differ(incident.events, history.account)
        prove entry.failure.position == position
        if event.successes == 0 {
          advice_keeps_course(history, entry.failure, state, entry.after, field)
        }
      }
    }
  }
}

pub proof fn all_the_advice_mends(
  incident: Incident,
  queue: [Entry],
  history: History,
  field: Field,
) {
  require queue.map(entry => entry.failure) == incident.failures and are_in_turn(queue)
  require incident.histories.get(history.account) == history
    and takes_all_advice(queue, history.account)
  require is_sure_to_mend(history, field)
  claim applied(history.present, changes_for(queue, history.account))
    .agrees_on(field, history.proper)

  stays_on_course(incident, queue, history, field, incident.events.size)
  prove incident.events.count(it => it.failures > 0) == queue.size
  state_is_applied(queue, queue.size, history)
  course_ends_proper(history, state_at(queue, queue.size, history), field)
}

// If she takes the advice for each of an account's failures, the list leaves every value proper
// that `is_sure_to_mend` names.
pub proof fn advised_list_mends(
  incident: Incident,
  choices: Choices,
  queue: [Entry],
  account: Str,
  field: Field,
) {
  require queue.map(entry => entry.failure) == incident.failures and are_in_turn(queue)
  require every entry in queue { entry.choice == choices.get(entry.failure.event.id) }
  require incident.histories.has(account) and takes_all_advice(queue, account)
  require is_sure_to_mend(incident.histories[account], field)
  claim if repair_list(incident, choices) returns steps {
    after_running(incident, steps, account).agrees_on(field, incident.histories[account].proper)
  }

  all_the_advice_mends(incident, queue, incident.histories[account], field)
  if repair_list(incident, choices) returns steps {
    list_follows_queue(incident, choices, queue, steps)
  }
}
