// One account's events, as they were applied and as they should have been.
import ./events { Delivery, Event, are_in_time_order }
import ./owed { first_owed, is_first_owed }
import ./renewals { DoubtfulRenewal, first_doubtful_renewal, is_first_doubtful }
import ./restoring { is_restored_in_turn, restored_in_turn, without_corrections }
import ./subscription { Subscription, applied }

pub type History {
  pub readonly account: Text,
  // Each event once, in the order in which they happened.
  pub readonly events: List<Event>,
  // Each delivery that succeeded, in the order in which they were processed.
  pub readonly successes: List<Delivery>,
  pub readonly present: Subscription,
  pub readonly proper: Subscription,
  // What it would hold with its losses restored up to each position, from none of them to all.
  pub readonly restored: List<Subscription>,
  // If a repair has touched the seats, the position of the first event that it hasn't made up for.
  pub readonly seats_owed_from: Int?,
  pub readonly doubtful_renewal: DoubtfulRenewal?,
}
  claim are_in_time_order(@events)
  claim @successes.is_sorted_by(delivery => delivery.processed)
  claim @present == applied(Subscription {}, @successes.map(delivery => delivery.change))
  claim @proper == applied(Subscription {}, without_corrections(@events))
  claim is_restored_in_turn(@events, @restored) and @restored[@events.size] == @proper
  claim @restored[0]
    == applied(Subscription {}, without_corrections(@events.filter(event => event.successes > 0)))
  claim is_first_owed(@events, @restored, @present.seats, @seats_owed_from)
  claim is_first_doubtful(@events, @successes, @doubtful_renewal)

pub fn History.new(account: Str, take events: List<Event>, deliveries: [Delivery]) -> History {
  proved require are_in_time_order(events)
  claim result.account == account and result.events == events
  claim is_permutation(result.successes, deliveries.filter(delivery => delivery.has_succeeded))

  successes =
    deliveries.filter(delivery => delivery.has_succeeded).sorted_by(delivery => delivery.processed)
  present = Subscription {}.after_all(successes.map(delivery => delivery.change))
  proper = state_from(events)
  restored = restored_in_turn(events)
  seats_owed_from = first_owed(events, restored, present.seats)
  doubtful_renewal = first_doubtful_renewal(events, successes)
  History {
    account,
    events,
    successes,
    present,
    proper,
    restored,
    seats_owed_from,
    doubtful_renewal,
  }
}

// What these events give a new account, when each is applied once and in this order.
pub fn state_from(events: [Event]) -> Subscription {
  claim result == applied(Subscription {}, without_corrections(events))

  Subscription {}.after_all(
    events.map(event => event.change).filter(change => not change.is_correction())
  )
}

// The events that were applied only after one that happened later.
pub fn History.overtaken(self) -> List<Event> {
  var position_of = Map<Text, Int>()
  for position, event in @events { position_of[event.id] = position }

  var latest = 0, seen = Set<Text>(), late = List<Event>()
  for delivery in @successes {
    if seen.has(delivery.id) or delivery.change.is_correction() { continue }
    seen.add(delivery.id)
    position = position_of.get(delivery.id) else continue
    if position < latest { late.push(@events[position]) }
    latest = max(latest, position)
  }

  late
}

pub fn History.repeated(self) -> List<Event> { @events.filter(event => event.successes > 1) }
