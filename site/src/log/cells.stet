// Reads what's in one cell of a log. Each function gives none for text that it doesn't understand.
import time
import ../rules/subscription { Kind, Seats }

// No subscription comes near this, and it keeps every sum of seats far from overflowing.
const max_seats = 1_000_000_000

// A time with no zone is in UTC. A number is Unix time, in seconds or milliseconds by its length.
// Other lengths are refused: 20270104 is a date, and twelve digits could be any of the three.
pub fn moment(text: Str) -> Moment? {
  if text.parse_digits(10) is some(number) {
    return match text.size {
      9..=11 => Moment.checked_from_ms(Int(number) * 1000)
      13 => Moment.checked_from_ms(Int(number))
      else => none
    }
  }

  stamp = stamp_in(text)
  for ending in ["", "Z", ":00Z", "T00:00:00Z"] {
    if time.parse(stamp + ending) is some(found) { return found }
  }

  none
}

fn stamp_in(text: Str) -> Text { (text.strip_suffix(" UTC") else text).replace(" ", "T") }

// Whether `moment` has had to make up the hour.
pub fn is_date_only(text: Str) -> Bool { time.Date.parse(stamp_in(text)) is not none }

pub fn date(text: Str) -> time.Date? { moment(text).map(found => time.date(found)) }

// A bare number is a total, and one with a sign adds or removes seats.
pub fn seats(text: Str) -> Seats? {
  number = try text.to_int()
  if not -max_seats <= number <= max_seats { return none }
  if text.starts_with("+") or text.starts_with("-") { :shift(number) } else { :total(number) }
}

// The reverse of `seats`. No change at all is a blank cell.
pub fn write_seats(value: Seats) -> Text? {
  match value {
    :total(count) => "{count}"
    :shift(0) => none
    :shift(change) => if change > 0 { "+{change}" } else { "{change}" }
  }
}

pub fn has_succeeded(text: Str) -> Bool? {
  match plain_name(text) {
    "ok" | "success" | "succeeded" | "processed" => true
    "failed" | "failure" | "error" | "timeout" | "unprocessed" => false
    else => none
  }
}

// Only a subscription's prefix is taken off, since "invoice.created" isn't a signup.
pub fn kind(text: Str) -> Kind? {
  name = plain_name(text).replace(".", "_")
  short =
    name.strip_prefix("subscription_") else name.strip_prefix("customer_subscription_") else name
  match short {
    "cancelled" | "deleted" => :canceled
    "resumed" => :reactivated
    "invoice_paid" => :renewed
    "invoice_payment_failed" => :payment_failed
    else => Kind.from_name(short)
  }
}

// A heading or a word, without the differences of spelling that don't matter.
pub fn plain_name(name: Str) -> Text {
  name.trim().lower_ascii().replace(" ", "_").replace("-", "_")
}
