import ./events { Delivery, gather }
import ./fixtures { cancellation, failed, minute, month, more_seats, ok, renewal, signup, upgrade }
import ./subscription { Patch, correction }

fn history(log: [Delivery]) -> History { History("acme", gather(log), log) }

test "a failed event is missing from the present state, and not from the proper one" {
  acme = history([ok("a", 1, signup), failed("b", 2, upgrade("Pro")), ok("c", 3, cancellation)])
  expect acme.present
    == Subscription { status: :canceled, plan: "Basic", seats: :total(5), paid_through: month(1) }
  expect acme.proper == Subscription { ..acme.present, plan: "Pro" }
  expect acme.overtaken().is_empty() and acme.repeated().is_empty()
}

test "an event that was applied twice counts once in the proper order" {
  acme = history([
    ok("a", 1, signup),
    ok("b", 2, more_seats(3)),
    ok("c", 3, renewal(2)),
    ok("b", 4, more_seats(3)),
  ])
  expect (acme.present.seats, acme.proper.seats) == (:total(11), :total(8))
  expect acme.repeated().map(event => event.id) == ["b"]
  expect acme.overtaken().is_empty()
}

test "an event that was processed late lands on top of later ones" {
  late = Delivery { ..ok("b", 2, renewal(2)), processed: minute(9) }
  acme = history([ok("a", 1, signup), late, ok("c", 3, cancellation)])
  expect not acme.present.is_canceled() and acme.proper.is_canceled()
  expect acme.overtaken().map(event => event.id) == ["b"]
}

test "an earlier correction changes the present state, and not the proper one" {
  acme = history([ok("a", 1, signup), ok("fix", 2, correction(Patch { plan: "Pro" }))])
  expect (acme.present.plan, acme.proper.plan) == ("Pro", "Basic")
}
