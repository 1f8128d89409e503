// Everything that follows from a log alone, before anyone has decided anything.
import time
import ./events { Delivery, Event, are_in_time_order, gather, has_succeeded, have_distinct_ids }
import ./history { History }
import ./owed { is_owed, owed_seats }
import ./renewals { DoubtfulRenewal }
import ./retries { has_retries_placed, with_retries_placed }
import ./subscription { Seats, Subscription }

// An event that failed at least once, with what there is to know about its account.
pub data Failure {
  event: Event,
  // Where it comes among its account's events.
  position: Size,
  present: Subscription,
  proper: Subscription,
  // What the account would hold if every failure before this one had gone through on time.
  without_it: Subscription,
  // What it would hold if this one had too.
  with_it: Subscription,
  // The change of seats that would make up for it, and that no earlier repair has made.
  owed_seats: Seats,
  later_cancellation: Event?,
  // Its account's first, whether or not this event has a part in it.
  doubtful_renewal: DoubtfulRenewal?,
}

// A log can't say which of two events at the same instant came first, so a tie counts as later.
// So does the same day, if the cancellation could have been at any hour of it.
pub fn is_canceled_by(event: Event, other: Event) -> Bool {
  other.account == event.account
    and (other.happened >= event.happened or is_sometime_that_day(event, other))
    and other.change.cancels()
}

fn is_sometime_that_day(event: Event, other: Event) -> Bool {
  other.is_date_only and time.date(other.happened) == time.date(event.happened)
}

pub fn Failure.is_canceled_sometime_that_day(self) -> Bool {
  is_sometime_that_day(@event, @later_cancellation else return false)
}

pub fn Failure.is_tied_with_cancellation(self) -> Bool {
  @later_cancellation?.happened == @event.happened
}

spec fn has_own_successes(history: History, log: [Delivery]) -> Bool {
  own = log.filter(it => it.account == history.account)
  is_permutation(history.successes, own.filter(it => it.has_succeeded))
}

pub spec fn is_weighed_in(failure: Failure, history: History) -> Bool {
  history.events.get(failure.position)?.id == failure.event.id
    and history.restored.get(failure.position) == failure.without_it
    and history.restored.get(failure.position + 1) == failure.with_it
    and is_owed(history, failure.position, failure.owed_seats)
}

pub type Incident {
  pub readonly log: List<Delivery>,
  // The id of every line, even one that was left out for its type.
  pub readonly ids: Set<Text>,
  pub readonly events: List<Event>,
  pub readonly histories: Map<Text, History>,
  pub readonly failures: List<Failure>,
}
  claim every delivery in @log { @ids.has(delivery.id) }
  claim every failure in @failures { @ids.has(failure.event.id) }
  claim have_distinct_ids(@events) and are_in_time_order(@events)
  claim every delivery in @log {
    any event in @events { event.id == delivery.id }
  }
  claim every event in @events { (event.successes > 0) == has_succeeded(@log, event.id) }
  // An account's history has all of its events, and nobody else's.
  claim every account, history in @histories {
    history.account == account and history.events == @events.filter(it => it.account == account)
  }
  claim every _, history in @histories { has_own_successes(history, @log) }
  claim every event in @events { @histories.has(event.account) }
  // The queue has every event that failed, in the proper order.
  claim @failures.map(failure => failure.event) == @events.filter(event => event.failures > 0)
  claim every failure in @failures {
    failure.present == @histories[failure.event.account].present
      and failure.proper == @histories[failure.event.account].proper
      and failure.doubtful_renewal == @histories[failure.event.account].doubtful_renewal
  }
  claim every failure in @failures {
    (failure.later_cancellation is not none) == @events.any(it => is_canceled_by(failure.event, it))
  }
  claim every event in @events { event.successes > 0 or event.failures > 0 }
  claim every failure in @failures { is_weighed_in(failure, @histories[failure.event.account]) }

pub fn Incident.new(lines: [Delivery], left_out_ids: [Text] = []) -> Incident {
  claim has_retries_placed(lines, result.log) and result.events == gather(result.log)
  claim every id: Text {
    result.ids.has(id) == (left_out_ids.has(id) or result.log.any(line => line.id == id))
  }

  log = with_retries_placed(lines)
  events = gather(log)
  histories = histories_of(events, log)
  failures = events
    .filter(event => event.failures > 0)
    .map(event => failure_of(event, histories[event.account]))

  // A cancellation is looked for in the account's own history, and there's none elsewhere.
  prove every failure in failures {
    (failure.later_cancellation is not none) == events.any(it => is_canceled_by(failure.event, it))
  } by {
    only_own_events_cancel(events, failure.event)
  }

  ids = Set.of(log.map(line => line.id) + left_out_ids)
  Incident { log, ids, events, histories, failures }
}

proof fn only_own_events_cancel(events: [Event], event: Event) {
  claim events.filter(it => it.account == event.account).any(it => is_canceled_by(event, it))
    == events.any(it => is_canceled_by(event, it))
}

fn histories_of(events: [Event], log: [Delivery]) -> Map<Text, History> {
  proved require are_in_time_order(events)
  claim every event in events { result.has(event.account) }
  claim every _, history in result { has_own_successes(history, log) }
  claim every account, history in result {
    history.account == account and history.events == events.filter(it => it.account == account)
  }

  deliveries = log.group_by(delivery => delivery.account)
  var histories = Map<Text, History>()
  for account, own_events in events.group_by(event => event.account) {
    histories[account] = History(account, own_events, deliveries[account])
  }

  histories
}

fn failure_of(event: Event, history: History) -> Failure {
  claim result.event == event and is_weighed_in(result, history)
  claim result.present == history.present and result.proper == history.proper
  claim result.doubtful_renewal == history.doubtful_renewal
  claim (result.later_cancellation is not none)
    == history.events.any(it => is_canceled_by(event, it))

  position = history.events.find_where(it => it.id == event.id) else panic("it's in its history")
  Failure {
    event,
    position,
    present: history.present,
    proper: history.proper,
    without_it: history.restored[position],
    with_it: history.restored[position + 1],
    owed_seats: owed_seats(history, position),
    later_cancellation: history.events.first_where(it => is_canceled_by(event, it)),
    doubtful_renewal: history.doubtful_renewal,
  }
}
