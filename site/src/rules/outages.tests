// Makes up logs for the tests. Few values are drawn, so that events often overwrite and undo each
// other.
import time
import ./advice { Choice }
import ./closing { Closings }
import ./decisions { Choices }
import ./events { Delivery }
import ./fixtures {
  cancellation, date_only, minute, minutes_a_day, missed_payment, month, more_seats, ok,
  reactivation, renewal, signup, untimed, upgrade,
}
import ./subscription { Change, Field, Patch, Status, correction }
import ../log/cells { write_seats }

pub type Small = Int where 1 <= it <= 3

pub type Deed =
  | signs_up
  | upgrades(Bool)
  | renews(Small)
  | adds(Small)
  | removes(Small)
  | sets(Small)
  | misses
  | cancels
  | comes_back

pub fn change_of(deed: Deed) -> Change {
  match deed {
    :signs_up => signup
    :upgrades(is_large) => upgrade(if is_large { "Max" } else { "Pro" })
    :renews(until_month) => renewal(until_month)
    :adds(count) => more_seats(count)
    :removes(count) => more_seats(-count)
    :sets(count) => Change { kind: :seats_changed, patch: Patch { seats: :total(count) } }
    :misses => missed_payment
    :cancels => cancellation
    :comes_back => reactivation
  }
}

// One value that an event carries beside its own, or that a correction writes.
pub type Extra = plan | seats_added(Small) | seats_total(Small) | date(Small)

fn with_extra(patch: Patch, extra: Extra?) -> Patch {
  match (extra else return patch) {
    :plan => Patch { ..patch, plan: "Team" }
    :seats_added(count) => Patch { ..patch, seats: :shift(count) }
    :seats_total(count) => Patch { ..patch, seats: :total(count) }
    :date(number) => Patch { ..patch, paid_through: month(number) }
  }
}

pub type Source = customer(Deed) | earlier_repair(Status?)

// What the log has of one event. A late delivery comes after as many more events as it says.
pub type Luck =
  | on_time
  | lost
  | lost_twice(Small)
  | retried(Small)
  | late(Small)
  | repeated(Small)
  | failed_after_succeeding
  // Its success has the event's own time and no processed_at, and is at the end of the log.
  | retried_at_the_end

pub type Dating = exact | next_day | only_the_date

pub type Whim = replays | drops | writes(Status?, Extra?)

pub data Twist {
  source: Source,
  extra: Extra? = none,
  luck: Luck = :lost,
  is_acme: Bool = true,
  is_tied_with_previous: Bool = false,
  dating: Dating = :exact,
  // What she decides about it, whatever the advice is.
  whim: Whim? = none,
}

// A log with all that can go wrong: ties, bare dates, late and repeated successes, and earlier
// corrections.
pub type Outage = List<Twist> where it.size <= 12

// An Outage seldom has a renewal straight after a cancellation, so this has fewer deeds.
pub type Billing = cancels | renews | upgrades | is_closed

pub type BillingOutage = List<(Billing, Luck, Whim?)> where it.size <= 6

pub fn twists_of(outage: BillingOutage) -> List<Twist> {
  outage.map(((billing, luck, whim)) => Twist {
    source: match billing {
      :cancels => :customer(:cancels)
      :renews => :customer(:renews(2))
      :upgrades => :customer(:upgrades(false))
      :is_closed => :earlier_repair(:canceled)
    },
    luck,
    whim,
  })
}

pub fn deliveries_of(outage: [Twist]) -> List<Delivery> {
  var log = List<Delivery>(), backlog = List<Delivery>(), at = 0
  for position, twist in outage {
    if not twist.is_tied_with_previous { at += 10 }
    if twist.dating is :next_day { at += minutes_a_day }
    change = match twist.source {
      :customer(deed) => Change {
        ..change_of(deed),
        patch: with_extra(change_of(deed).patch, twist.extra),
      }
      :earlier_repair(status) => correction(with_extra(Patch { status }, twist.extra))
    }

    account = if twist.is_acme { "acme" } else { "zed" }
    exact = ok("e{position}", at, change, account)
    success = if twist.dating is :only_the_date { date_only(exact) } else { exact }
    failure = Delivery { ..success, has_succeeded: false }
    log.append(match twist.luck {
      :on_time => [success]
      :lost => [failure]
      :lost_twice(delay) => [failure, restamped(failure, at + delay * 10 + 5)]
      :retried(delay) => [failure, restamped(success, at + delay * 10 - 5)]
      :late(delay) => [Delivery { ..success, processed: minute(at + delay * 10 + 5) }]
      :repeated(delay) => [success, restamped(success, at + delay * 10 - 5)]
      :failed_after_succeeding => [success, failure]
      :retried_at_the_end => [untimed(failure)]
    })

    if twist.luck is :retried_at_the_end { backlog.push(untimed(success)) }
  }

  log + backlog
}

fn restamped(delivery: Delivery, at: Int) -> Delivery {
  Delivery { ..delivery, happened: minute(at), is_date_only: false, processed: minute(at) }
}

// Some of these are about events that never failed, or that succeeded in the end.
pub fn whims_of(outage: [Twist]) -> Choices {
  var choices = Choices()
  for position, twist in outage {
    whim = twist.whim else continue
    choices["e{position}"] = match whim {
      :replays => Choice.replay
      :drops => Choice.drop
      :writes(status, extra) => Choice.correct(with_extra(Patch { status }, extra))
    }
  }

  choices
}

// Closing corrections for both accounts, whether or not they're on offer.
pub fn closings_of(left_out: Field?) -> Closings {
  Map.of(["zed", "acme"], account => (account, Field.all.filter(field => field != left_out)))
}

fn csv_line(line: Delivery) -> Text {
  patch = line.change.patch
  cells: List<Text> = [
    line.id,
    if line.is_date_only { "{time.date(line.happened)}" } else { time.format(line.happened) },
    if line.has_processed_at { time.format(line.processed) } else { "" },
    line.account,
    line.change.kind.name,
    if line.has_succeeded { "ok" } else { "failed" },
    patch.status.map(status => "{status.name}") else "",
    patch.plan else "",
    write_seats(patch.seats) else "",
    patch.paid_through.map(date => "{date}") else "",
  ]
  cells.join(",")
}

pub fn csv_of(log: [Delivery]) -> Text {
  "id,time,processed_at,account,type,result,state,plan,seats,paid_through\n"
    + log.map(csv_line).join("\n")
}
