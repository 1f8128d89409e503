// A renewal after a cancellation may be a customer who came back, or one who went on being billed.
// If either event was lost, or the renewal found the subscription live, the log can't say which.
import ./events { Delivery, Event }
import ./restoring { without_corrections }
import ./subscription { Subscription, applied }

pub data DoubtfulRenewal { cancellation: Event, renewal: Event }

spec fn last_cancellation(events: [Event]) -> Event? {
  events.last_where(event => event.change.kind == :canceled)
}

// Whether the subscription was canceled when this event first succeeded.
spec fn found_it_canceled(successes: [Delivery], id: Str) -> Bool {
  any position, success in successes {
    success.id == id
      and not successes[..position].any(it => it.id == id)
      and applied(Subscription {}, successes[..position].map(it => it.change)).is_canceled()
  }
}

spec fn is_doubtful(earlier: [Event], event: Event, successes: [Delivery]) -> Bool {
  cancellation = last_cancellation(earlier) else return false
  event.change.kind == :renewed
    and applied(Subscription {}, without_corrections(earlier)).is_canceled()
    and (event.successes == 0
      or cancellation.successes == 0
      or not found_it_canceled(successes, event.id))
}

// The events are one account's, in the proper order, and its successes are in the order they ran.
pub spec fn is_renewed_after_canceling(events: [Event], successes: [Delivery]) -> Bool {
  any position, event in events { is_doubtful(events[..position], event, successes) }
}

pub spec fn is_first_doubtful(
  events: [Event],
  successes: [Delivery],
  found: DoubtfulRenewal?,
) -> Bool {
  pair = found else return not is_renewed_after_canceling(events, successes)
  any position, event in events {
    event == pair.renewal
      and is_doubtful(events[..position], event, successes)
      and last_cancellation(events[..position]) == pair.cancellation
      and not is_renewed_after_canceling(events[..position], successes)
  }
}

// For each event that has succeeded, whether its first success found the subscription canceled.
fn first_findings(successes: [Delivery]) -> Map<Text, Bool> {
  claim every id: Text {
    (result.get(id) else false) == found_it_canceled(successes, id)
  }

  var state = Subscription {}, findings = Map<Text, Bool>()
  for done, success in successes {
    invariant state == applied(Subscription {}, successes[..done].map(it => it.change))
    invariant every id: Text { findings.has(id) == successes[..done].any(it => it.id == id) }
    invariant every id: Text {
      (findings.get(id) else false) == found_it_canceled(successes[..done], id)
    }

    if not findings.has(success.id) { findings[success.id] = state.is_canceled() }
    state = state.after(success.change)
  }

  findings
}

pub fn first_doubtful_renewal(events: [Event], successes: [Delivery]) -> DoubtfulRenewal? {
  claim is_first_doubtful(events, successes, result)

  was_canceled = first_findings(successes)
  var state = Subscription {}, latest: Event? = none
  for done, event in events {
    invariant state == applied(Subscription {}, without_corrections(events[..done]))
    invariant latest == last_cancellation(events[..done])
    invariant not is_renewed_after_canceling(events[..done], successes)

    if event.change.kind == :renewed and state.is_canceled() and latest is some(cancellation) {
      is_lost = event.successes == 0 or cancellation.successes == 0
      if is_lost or not (was_canceled.get(event.id) else false) {
        return DoubtfulRenewal { cancellation, renewal: event }
      }
    }

    if event.change.kind == :canceled { latest = event }
    if not event.change.is_correction() { state = state.after(event.change) }
  }

  none
}
