// What a subscription holds, and what each kind of event does to it.
import json { Json }
import time

pub table Status | label: Str {
  active         | "Active"
  past_due       | "Past due"
  canceled       | "Canceled"
}

pub Status is Json

pub type SeatCount = Int where it >= 0

// A log may begin long after a subscription did. Until it gives a total, all that's known is how
// far the number of seats has shifted.
pub type Seats = total(SeatCount) | shift(Int)

pub Seats is Json

pub fn Seats.number(self) -> Int {
  match self {
    :total(count) => count
    :shift(change) => change
  }
}

// A total replaces the seats, and a shift is added to them, though a total never goes below zero.
pub spec fn adds_up(before: Seats, change: Seats, after: Seats) -> Bool {
  if change is :total(_) { return after == change }
  sum = before.number() + change.number()
  if before is :total(_) {
    after is :total(_) and after.number() == max(0, sum)
  } else {
    after is :shift(_) and after.number() == sum
  }
}

pub fn Seats.then(self, next: Seats) -> Seats {
  claim adds_up(self, next, result)

  match (self, next) {
    (_, :total(count)) => :total(count)
    (:total(count), :shift(change)) => :total(max(0, count + change))
    (:shift(earlier), :shift(change)) => :shift(earlier + change)
  }
}

// A value is none for as long as the log hasn't mentioned it.
pub data Subscription {
  status: Status? = none,
  plan: Text? = none,
  seats: Seats = :shift(0),
  paid_through: time.Date? = none,
}

// The values that an event writes. Its defaults leave a subscription as it is.
pub data Patch {
  status: Status? = none,
  plan: Text? = none,
  seats: Seats = :shift(0),
  paid_through: time.Date? = none,
}

pub Patch is Json

pub fn Patch.is_empty(self) -> Bool { self == Patch {} }

pub table Kind   | label: Str {
  created        | "Signup"
  upgraded       | "Upgrade"
  downgraded     | "Downgrade"
  seats_changed  | "Seat change"
  renewed        | "Renewal"
  payment_failed | "Missed payment"
  canceled       | "Cancellation"
  reactivated    | "Reactivation"
  corrected      | "Correction"
}

// Only a correction names a status. For the other kinds, it follows from the kind.
pub data Change { kind: Kind, patch: Patch = Patch {} }
  where kind == :corrected or patch.status is none

pub fn correction(patch: Patch) -> Change { Change { kind: :corrected, patch } }

// A correction from an earlier repair has changed the account, but it isn't something that the
// customer did, so it has no say in what the account should hold.
pub fn Change.is_correction(self) -> Bool { @kind == :corrected }

pub fn Change.cancels(self) -> Bool { @kind == :canceled or @patch.status == Status.canceled }

// A handler doesn't look at an event's date, which is what makes a late replay dangerous.
table status_after(kind: Kind, status: Status?) -> Status? {
  :created or :renewed or :reactivated | _               => Status.active
  :upgraded or :downgraded             | some(:past_due) => Status.past_due
  :upgraded or :downgraded             | _               => Status.active
  :payment_failed                      | some(:canceled) => Status.canceled
  :payment_failed                      | _               => Status.past_due
  :canceled                            | _               => Status.canceled
  :seats_changed or :corrected         | _               => status
}

pub fn Subscription.is_canceled(self) -> Bool { @status == Status.canceled }

// The changes that bring a canceled subscription back, said without the handler's table.
pub spec fn brings_back(change: Change) -> Bool {
  change.kind is :created | :upgraded | :downgraded | :renewed | :reactivated
    or change.patch.status is some(:active | :past_due)
}

pub fn Subscription.after(self, change: Change) -> Subscription {
  claim if change.cancels() { result.is_canceled() }

  // Nothing else cancels a subscription.
  claim if result.is_canceled() { change.cancels() or @is_canceled() }
  claim if @is_canceled() { result.is_canceled() == not brings_back(change) }

  patch = change.patch
  Subscription {
    status: patch.status else status_after(change.kind, @status),
    plan: patch.plan else @plan,
    seats: @seats.then(patch.seats),
    paid_through: patch.paid_through else @paid_through,
  }
}

pub fn Subscription.is_revived_by(self, change: Change) -> Bool {
  @is_canceled() and not @after(change).is_canceled()
}

// What it means to apply some changes in order.
pub spec fn applied(start: Subscription, changes: [Change]) -> Subscription {
  last = changes.last() else return start
  applied(start, changes[..changes.size - 1]).after(last)
}

pub fn Subscription.after_all(self, changes: [Change]) -> Subscription {
  claim result == applied(self, changes)

  var state = self
  for change in changes { state = state.after(change) }

  state
}

pub table Field | label: Str {
  status        | "Status"
  plan          | "Plan"
  seats         | "Seats"
  paid_through  | "Paid through"
}

pub Field is Json

pub fn Subscription.agrees_on(self, field: Field, other: Subscription) -> Bool {
  match field {
    :status => @status == other.status
    :plan => @plan == other.plan
    :seats => @seats == other.seats
    :paid_through => @paid_through == other.paid_through
  }
}

// Whether the log has given this value. For the seats, that takes a total.
pub spec fn is_known(state: Subscription, field: Field) -> Bool {
  match field {
    :status => state.status is not none
    :plan => state.plan is not none
    :seats => state.seats is :total(_)
    :paid_through => state.paid_through is not none
  }
}

pub spec fn gives(change: Change, field: Field) -> Bool {
  match field {
    :status => change.patch.status is not none or change.kind is not :seats_changed | :corrected
    :plan => change.patch.plan is not none
    :seats => change.patch.seats is :total(_)
    :paid_through => change.patch.paid_through is not none
  }
}

pub fn Subscription.differences(self, other: Subscription) -> List<Field> {
  claim result.is_empty() == (self == other)

  Field.all.filter(field => not @agrees_on(field, other))
}

// The patch that writes just the values in which `goal` differs.
pub fn Subscription.patch_to(self, goal: Subscription) -> Patch {
  Patch {
    status: if @status == goal.status { none } else { goal.status },
    plan: if @plan == goal.plan { none } else { goal.plan },
    seats: if @seats != goal.seats and goal.seats is :total(_) {
      goal.seats
    } else {
      :shift(goal.seats.number() - @seats.number())
    },
    paid_through: if @paid_through == goal.paid_through { none } else { goal.paid_through },
  }
}
