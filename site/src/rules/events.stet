// A log has a line for each attempt to deliver an event. This gathers those lines into events.
import ./subscription { Change }

pub data Delivery {
  id: Text,
  account: Text,
  happened: Moment,
  // The log gives just the day, which is read as its midnight.
  is_date_only: Bool = false,
  // If the line has no processed_at, it's read as the time at which the event happened.
  processed: Moment,
  has_processed_at: Bool,
  change: Change,
  has_succeeded: Bool,
}

pub data Event {
  key id: Text,
  account: Text,
  happened: Moment,
  is_date_only: Bool,
  change: Change,
  failures: Size = 0,
  successes: Size = 0,
}

pub spec fn has_succeeded(log: [Delivery], id: Str) -> Bool {
  any delivery in log { delivery.id == id and delivery.has_succeeded }
}

pub spec fn have_distinct_ids(events: [Event]) -> Bool {
  every later in 0..events.size {
    every earlier in 0..later { events[earlier].id != events[later].id }
  }
}

pub spec fn are_in_time_order(events: [Event]) -> Bool {
  every later in 0..events.size {
    every earlier in 0..later { events[earlier].happened <= events[later].happened }
  }
}

// Gives each event once, in the proper order. Events of the same instant keep the log's order.
pub fn gather(log: [Delivery]) -> List<Event> {
  claim have_distinct_ids(result)
  claim are_in_time_order(result)
  claim every event in result { (event.successes > 0) == has_succeeded(log, event.id) }
  claim every event in result {
    (event.failures > 0) == log.any(it => it.id == event.id and not it.has_succeeded)
  }

  // An event says what its earliest line says.
  claim every event in result {
    any line in log {
      line.id == event.id
        and line.account == event.account
        and line.change == event.change
        and line.happened == event.happened
    }
  }

  claim every event in result {
    every line in log {
      if line.id == event.id { event.happened <= line.happened }
    }
  }

  // If its earliest lines disagree on whether the hour is known, it isn't.
  claim every event in result {
    event.is_date_only
      == log.any(it => it.id == event.id and it.happened == event.happened and it.is_date_only)
  }

  claim every delivery in log {
    any event in result { event.id == delivery.id }
  }

  attempts = log.group_by(delivery => delivery.id)
  events = attempts.keys().map(id => merge(attempts[id]))
  prove every delivery in log {
    any event in events { event.id == delivery.id }
  }

  prove every event in events { event == merge(attempts[event.id]) }
  prove every event in events {
    every line in log {
      if line.id == event.id { event.happened <= line.happened }
    }
  }

  prove every event in events {
    event.is_date_only
      == log.any(it => it.id == event.id and it.happened == event.happened and it.is_date_only)
  }

  events.sorted_by(event => event.happened)
}

// Some logs stamp a retry with its own time, so an event dates from its earliest attempt.
fn merge(attempts: [Delivery]) -> Event {
  first = attempts.min_by(attempt => attempt.happened) else panic("an event has an attempt")
  Event {
    id: first.id,
    account: first.account,
    happened: first.happened,
    is_date_only: attempts.any(it => it.happened == first.happened and it.is_date_only),
    change: first.change,
    failures: attempts.count(attempt => not attempt.has_succeeded),
    successes: attempts.count(attempt => attempt.has_succeeded),
  }
}
