// How many seats an account is still owed for a lost event. Writing a plan or a date twice does no
// harm, but adding seats twice does, so this has to see what earlier repairs have made up for.
import ./events { Event }
import ./history { History }
import ./restoring { is_restored_in_turn }
import ./subscription { Seats, Subscription }

fn touches_seats(event: Event) -> Bool { event.change.patch.seats != :shift(0) }

// A correction that ran, or an event that ran after it had failed.
fn is_repair(event: Event) -> Bool {
  event.successes > 0 and (event.failures > 0 or event.change.is_correction())
}

fn is_lost_seats(event: Event) -> Bool { event.successes == 0 and touches_seats(event) }

// The position of the first event whose seats the repairs haven't made up for, or none if no repair
// has touched the seats. A correction's total makes up for every failure up to its own, whether or
// not their steps ran, so this goes by the seats that are held and not by ids.
pub fn first_owed(events: [Event], restored: [Subscription], held: Seats) -> Int? {
  proved require is_restored_in_turn(events, restored)
  claim is_first_owed(events, restored, held, result)

  if not events.any(event => is_repair(event) and touches_seats(event)) { return none }
  restored.find_last_where(state => state.seats == held)
    else events.find_where(is_lost_seats)
    else events.size
}

// There's a lost event to take up what's owed, unless the seats are proper or none touches them.
pub spec fn is_first_owed(
  events: [Event],
  restored: [Subscription],
  held: Seats,
  found: Int?,
) -> Bool {
  if not events.any(event => is_repair(event) and touches_seats(event)) { return found is none }
  first = found else return false
  if 0 <= first < events.size { return events[first].successes == 0 }
  first == events.size and (restored.last()?.seats == held or not events.any(is_lost_seats))
}

// What's owed takes the seats to what they'd be with the event, unless a repair has got there.
pub spec fn is_owed(history: History, position: Int, owed: Seats) -> Bool {
  if not 0 <= position < history.events.size { return false }
  (held, with_it) = (history.present.seats, history.restored[position + 1].seats)
  first = history.seats_owed_from else -1
  from = if position == first { held } else { history.restored[position].seats }
  if position < first { return owed == :shift(0) }
  if held is :total(_) and with_it is :shift(_) { return true }
  if history.events[position].change.patch.seats is :total(_) and with_it is :total(_) {
    return owed == with_it
  }

  owed is :shift(_) and from.number() + owed.number() == with_it.number()
}

// The change of seats that would make up for the event at this position.
pub fn owed_seats(history: History, position: Int) -> Seats {
  proved require 0 <= position < history.events.size
  claim is_owed(history, position, result)

  if history.seats_owed_from is some(first) and position < first { return :shift(0) }

  // An event that adds seats is owed only its own, whatever has become of the other failures.
  (without_it, with_it) = (history.restored[position].seats, history.restored[position + 1].seats)
  own = Seats.shift(with_it.number() - without_it.number())
  held = history.present.seats

  // Only a correction has given a total, so there's none to check it against, and it stands.
  if held is :total(_) and with_it is :shift(_) {
    is_overruled = history.events[position + 1..].any(
      later => later.successes > 0 and later.change.patch.seats is :total(_)
    )
    return if is_overruled { :shift(0) } else { own }
  }

  if history.events[position].change.patch.seats is :total(_) and with_it is :total(_) {
    return with_it
  }

  // The first that's owed also takes up whatever the repairs have left over or short.
  if history.seats_owed_from is some(first) and position == first {
    return :shift(with_it.number() - held.number())
  }

  own
}
