// How values, events and advice are put into words. Every time is in UTC, as a log's is.
import time
import ./rules/advice { Choice, state_after }
import ./rules/queue { Entry }
import ./rules/renewals { DoubtfulRenewal }
import ./rules/subscription { Change, Field, Patch, Seats, Subscription }

fn day(date: time.Date) -> Text { "{date.day} {time.month_names[date.month - 1][..3]}" }

pub fn full_date(date: time.Date) -> Text { "{day(date)} {date.year}" }

pub fn moment(at: Moment) -> Text {
  clock = time.time_of_day(at)
  "{day(time.date(at))}, {clock.hour.zero_pad(2)}:{clock.minute.zero_pad(2)}"
}

pub fn times(count: Int) -> Text {
  match count {
    1 => "once"
    2 => "twice"
    else => "{count} times"
  }
}

pub fn listed(items: [Text]) -> Text {
  last = items.last() else return ""
  most = items[..items.size - 1]
  if most.is_empty() { last } else { "{most.join(", ")} and {last}" }
}

pub fn field_names(fields: [Field]) -> Text {
  listed(fields.map(field => field.label.lower_ascii()))
}

fn signed(number: Int) -> Text {
  if number > 0 { "+{number}" } else { "{number}" }
}

pub fn value(state: Subscription, field: Field) -> Text {
  known: Text? = match field {
    :status => state.status.map(status => "{status.label}")
    :plan => state.plan
    :seats => match state.seats {
      :total(count) => "{count}"
      :shift(0) => none
      :shift(change) => "Unknown {signed(change)}"
    }
    :paid_through => state.paid_through.map(full_date)
  }

  known else "Unknown"
}

// The same, for where there's no label to say that a bare number is of seats.
pub fn labeled_value(state: Subscription, field: Field) -> Text {
  if field == :seats and state.seats is :total(count) { return count.with_noun("seat", "seats") }
  value(state, field)
}

// Each value that a patch writes, such as "Team", "+2 seats" or "paid to 4 Feb 2027".
pub fn patch_parts(patch: Patch) -> List<Text> {
  var parts = List<Text>()
  if patch.status is some(status) { parts.push(status.label.lower_ascii()) }
  if patch.plan is some(plan) { parts.push(plan) }
  match patch.seats {
    :total(count) => parts.push(count.with_noun("seat", "seats"))
    :shift(0) => {}
    :shift(change) =>
      parts.push("{signed(change)} {if change.abs() == 1 { "seat" } else { "seats" }}")
  }

  if patch.paid_through is some(date) { parts.push("paid to {full_date(date)}") }
  parts
}

pub fn change(it: Change) -> Text {
  if it.patch.is_empty() { return it.kind.label }
  "{it.kind.label}: {patch_parts(it.patch).join(", ")}"
}

pub table verb(choice: Choice) -> Str {
  :replay     => "Replay"
  :drop       => "Drop"
  :correct(_) => "Substitute"
}

pub table headline(choice: Choice) -> Str {
  :replay     => "Replay it."
  :drop       => "Drop it."
  :correct(_) => "Substitute a correction."
}

// The log can't tell a customer who came back from one who went on being billed.
const comeback_caution =
  " Check that the customer came back, and wasn't billed only because this was lost."

pub fn doubtful_renewal(pair: DoubtfulRenewal) -> Text {
  "a renewal, {pair.renewal.id}, after the cancellation {pair.cancellation.id}"
}

const earlier_advice_note =
  " This counts on your taking the advice for the account's earlier failures."

pub fn reason(entry: Entry) -> Text {
  grounds(entry) + if entry.counts_on_earlier_advice() { earlier_advice_note } else { "" }
}

fn grounds(entry: Entry) -> Text {
  event = entry.failure.event
  match entry.advice.reason {
    :already_succeeded => "Another delivery of {event.id} succeeded, so it's never applied again."
    :would_revive => revival(entry)
    :overtaken(fields) => {
      replayed = state_after(entry.failure, entry.expected, :replay)
      values = fields.map(field => "{field.label.lower_ascii()} at {value(replayed, field)}")

      // A doubtful renewal has a caution of its own, which says the same of its cancellation.
      is_cautioned = entry.failure.doubtful_renewal?.cancellation.id == event.id
      needs_caution = event.change.cancels() and fields.has(:status) and not is_cautioned
      caution = if needs_caution { comeback_caution } else { "" }
      "Later events have overtaken it. A replay would wrongly leave {listed(values)}.{caution}"
    }
    :changes_nothing => "A replay would change nothing."
    :still_fits => "It brings back what was lost, and undoes nothing that happened afterward."
  }
}

fn revival(entry: Entry) -> Text {
  cancellation = entry.failure.later_cancellation else return ""
  when = if entry.failure.is_canceled_sometime_that_day() {
    "the same day"
  } else if entry.failure.is_tied_with_cancellation() {
    "at the same instant"
  } else {
    "on {moment(cancellation.happened)}"
  }

  "A replay would revive a subscription that {cancellation.id} canceled {when}."
}
