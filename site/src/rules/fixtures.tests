// Short ways to write deliveries in the rules' tests. Times are in minutes.
import time
import ./advice { Choice }
import ./decisions { Choices }
import ./events { Delivery }
import ./subscription { Change, Patch }

pub const cancellation = Change { kind: :canceled }
pub const reactivation = Change { kind: :reactivated }
pub const missed_payment = Change { kind: :payment_failed }

pub fn month(number: Int) -> time.Date? { time.Date.of(2027, number, 1) }

pub fn minute(number: Int) -> Moment { Moment.from_ms(number * 60_000) }

pub const signup = Change {
  kind: :created,
  patch: Patch { plan: "Basic", seats: :total(5), paid_through: month(1) },
}

pub fn upgrade(plan: Str) -> Change { Change { kind: :upgraded, patch: Patch { plan } } }

pub fn renewal(until_month: Int) -> Change {
  Change { kind: :renewed, patch: Patch { paid_through: month(until_month) } }
}

pub fn more_seats(count: Int) -> Change {
  Change { kind: :seats_changed, patch: Patch { seats: :shift(count) } }
}

pub fn ok(id: Str, at: Int, change: Change, account: Str = "acme") -> Delivery {
  Delivery {
    id,
    account,
    happened: minute(at),
    processed: minute(at),
    has_processed_at: true,
    change,
    has_succeeded: true,
  }
}

pub fn failed(id: Str, at: Int, change: Change, account: Str = "acme") -> Delivery {
  Delivery { ..ok(id, at, change, account), has_succeeded: false }
}

pub const minutes_a_day = 24 * 60

// The same line, with just the date for its time.
pub fn date_only(line: Delivery) -> Delivery {
  midnight = minute(line.happened.ms() / 60_000 / minutes_a_day * minutes_a_day)
  processed = if line.has_processed_at { line.processed } else { midnight }
  Delivery { ..line, happened: midnight, is_date_only: true, processed }
}

// The same line, with no processed_at.
pub fn untimed(line: Delivery) -> Delivery {
  Delivery { ..line, processed: line.happened, has_processed_at: false }
}

pub fn choices_from(pairs: [(Text, Choice)]) -> Choices { Map.of(pairs, pair => pair) }
