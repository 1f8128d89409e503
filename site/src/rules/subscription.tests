import time

fn status_from(status: Status?, kind: Kind) -> Status? {
  Subscription { status }.after(Change { kind }).status
}

test "a signup, a renewal, a reactivation or a new plan brings a canceled subscription back" {
  canceled = Subscription { status: :canceled }
  reviving = Kind.all.filter(kind => canceled.is_revived_by(Change { kind }))
  expect reviving == [:created, :upgraded, :downgraded, :renewed, :reactivated]
}

test "a payment clears an overdue bill, and a new plan doesn't" {
  expect status_from(:active, :payment_failed) == Status.past_due
  expect status_from(:past_due, :renewed) == Status.active
  expect status_from(:past_due, :upgraded) == Status.past_due
  expect status_from(:past_due, :seats_changed) == Status.past_due
}

test "an event writes its own values, even older ones, and leaves the rest" {
  before = Subscription {
    status: :active,
    plan: "Team",
    seats: :total(5),
    paid_through: time.Date.of(2027, 3, 1),
  }

  february = time.Date.of(2027, 2, 1)
  renewal = Change { kind: :renewed, patch: Patch { paid_through: february } }
  expect before.after(renewal) == Subscription { ..before, paid_through: february }
  expect before.after(renewal).differences(before) == [:paid_through]
}

test "seats add up, stop at zero, and stay relative until a total is known" {
  expect Seats.total(5).then(:shift(3)) == :total(8)
  expect Seats.total(2).then(:shift(-3)) == :total(0)
  expect Seats.shift(2).then(:shift(-3)) == :shift(-1)
  expect Seats.shift(2).then(:total(7)) == :total(7)
}

test "the order of two events decides the result" {
  (renewal, cancellation) = (Change { kind: :renewed }, Change { kind: :canceled })
  expect Subscription {}.after_all([renewal, cancellation]).is_canceled()
  expect not Subscription {}.after_all([cancellation, renewal]).is_canceled()
}

test "a patch toward a goal writes only what differs" {
  start = Subscription { status: :active, plan: "Team", seats: :shift(4) }
  expect start.patch_to(start).is_empty()
  expect start.patch_to(Subscription { ..start, seats: :shift(1) }) == Patch { seats: :shift(-3) }
  expect start.patch_to(Subscription { ..start, plan: "Pro", seats: :total(4) })
    == Patch { plan: "Pro", seats: :total(4) }
}
