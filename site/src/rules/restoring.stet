// Puts an account's lost events back one at a time, which shows what each of them is worth.
import ./events { Event }
import ./subscription { Change, Field, Subscription, applied, gives, is_known }

pub spec fn without_corrections(events: [Event]) -> [Change] {
  events.map(event => event.change).filter(change => not change.is_correction())
}

// Only a lost event makes a difference, and it can give a value but never make one unknown.
pub spec fn is_restored_in_turn(events: [Event], restored: [Subscription]) -> Bool {
  restored.size == events.size + 1 and every position, event in events {
    (without_it, with_it) = (restored[position], restored[position + 1])
    (event.successes == 0 or with_it == without_it) and every field: Field {
      is_known(with_it, field)
        == (is_known(without_it, field)
          or not event.change.is_correction() and gives(event.change, field))
    }
  }
}

// What the account would hold with no loss restored, and then after each event has had its turn.
pub fn restored_in_turn(events: [Event]) -> List<Subscription> {
  claim is_restored_in_turn(events, result)
  claim result[0]
    == applied(Subscription {}, without_corrections(events.filter(event => event.successes > 0)))
  claim result[events.size] == applied(Subscription {}, without_corrections(events))

  var found: List<Subscription> = [state_restored(events, 0)]
  for position, event in events {
    invariant found[position] == applied(Subscription {}, counted(events, position))
    invariant knows_what_counts(events, position, found[position])

    proof success_counts_anyway(events, position)
    found.push(
      if event.successes > 0 { found[position] } else { state_restored(events, position + 1) }
    )
  }

  proof counts_at_the_ends(events, events.size)
  found
}

// The events that were lost from position `cut` onward are left out.
fn state_restored(events: [Event], cut: Size) -> Subscription {
  claim result == applied(Subscription {}, counted(events, cut))
  claim knows_what_counts(events, cut, result)

  var state = Subscription {}
  for position, event in events {
    invariant state == applied(Subscription {}, counted(events[..position], cut))

    if not event.change.is_correction() and (position < cut or event.successes > 0) {
      state = state.after(event.change)
    }
  }

  state
}

spec fn counts(event: Event, position: Int, cut: Int) -> Bool {
  not event.change.is_correction() and (position < cut or event.successes > 0)
}

spec fn counted(events: [Event], cut: Int) -> [Change] {
  last = events.last() else return []
  earlier = counted(events[..events.size - 1], cut)
  if counts(last, events.size - 1, cut) { earlier + [last.change] } else { earlier }
}

spec fn knows_what_counts(events: [Event], cut: Int, state: Subscription) -> Bool {
  every field: Field {
    is_known(state, field) == any position, event in events {
      counts(event, position, cut) and gives(event.change, field)
    }
  }
}

proof fn success_counts_anyway(events: [Event], cut: Int) {
  require cut >= 0
  claim if cut >= events.size or events[cut].successes > 0 {
    counted(events, cut) == counted(events, cut + 1)
  }

  if events.size > 0 { success_counts_anyway(events[..events.size - 1], cut) }
}

proof fn counts_at_the_ends(events: [Event], end: Int) {
  require end >= events.size
  claim counted(events, 0) == without_corrections(events.filter(event => event.successes > 0))
  claim counted(events, end) == without_corrections(events)

  if events.size > 0 { counts_at_the_ends(events[..events.size - 1], end) }
}
