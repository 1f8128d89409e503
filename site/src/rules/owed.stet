// How many seats an account is still owed for a lost event. Writing a plan or a date twice does no
// harm, but adding seats twice does, so this has to see what earlier repairs have made up for.
import ./events { Event }
import ./history { History, is_history, state_restored }
import ./subscription { Seats }

fn touches_seats(event: Event) -> Bool { event.change.patch.seats != :shift(0) }

// A correction that ran, or an event that ran after it had failed.
fn is_repair(event: Event) -> Bool {
  event.successes > 0 and (event.failures > 0 or not is_history(event.change))
}

fn is_lost_seats(event: Event) -> Bool { event.successes == 0 and touches_seats(event) }

// The position of the first event whose seats the repairs haven't made up for, or none if no repair
// has touched the seats. A correction's total makes up for every failure up to its own, whether or
// not their steps ran, so this goes by the seats that are held and not by ids.
pub fn first_owed(events: [Event], held: Seats) -> Int? {
  if not events.any(event => is_repair(event) and touches_seats(event)) { return none }
  var first = events.size
  if state_restored(events, first).seats == held { return first }
  for position, event in reverse events {
    if not is_lost_seats(event) { continue }
    first = position
    if state_restored(events, position).seats == held { break }
  }

  first
}

// `without_it` and `with_it` are the seats with the losses restored up to this event, and through
// it.
pub fn owed_seats(history: History, position: Int, without_it: Seats, with_it: Seats) -> Seats {
  if history.seats_owed_from is some(first) and position < first { return :shift(0) }

  // An event that adds seats is owed only its own, whatever has become of the other failures.
  own = Seats.shift(with_it.number() - without_it.number())
  held = history.present.seats

  // Only a correction has given a total, so there's none to check it against, and it stands.
  if held is :total(_) and with_it is :shift(_) {
    is_overruled = history.events[position + 1..].any(
      later => later.successes > 0 and later.change.patch.seats is :total(_)
    )
    return if is_overruled { :shift(0) } else { own }
  }

  if history.events[position].change.patch.seats is :total(_) and with_it is :total(_) {
    return with_it
  }

  // The first that's owed also takes up whatever the repairs have left over or short.
  if history.seats_owed_from is some(first) and position == first {
    return :shift(with_it.number() - held.number())
  }

  own
}
