import ./events { Delivery }
import ./fixtures {
  cancellation, failed, missed_payment, month, more_seats, ok, reactivation, renewal, signup,
  upgrade,
}
import ./incident { Incident }

// The advice for the first failure of an account that signed up before these deliveries.
fn advice_for(take deliveries: List<Delivery>) -> (Choice, Reason) {
  deliveries.insert(0, ok("signup", 0, signup))
  failure = Incident(deliveries).failures[0]
  advice = advise(failure, failure.present)
  (advice.choice, advice.reason)
}

test "an event that nothing has overtaken is replayed" {
  expect advice_for([failed("a", 1, upgrade("Pro")), ok("b", 2, renewal(2))])
    == (:replay, :still_fits)
  expect advice_for([failed("a", 1, cancellation)]) == (:replay, :still_fits)
  expect advice_for([failed("a", 1, more_seats(2)), ok("b", 2, more_seats(1))])
    == (:replay, :still_fits)
}

test "an event whose retry succeeded is dropped" {
  expect advice_for([failed("a", 1, more_seats(2)), ok("a", 2, more_seats(2))])
    == (:drop, :already_succeeded)
}

test "a renewal before a cancellation gives its date by a correction" {
  expect advice_for([failed("a", 1, renewal(2)), ok("b", 2, cancellation)])
    == (:correct(Patch { paid_through: month(2) }), :would_revive)
}

test "a reactivation before a second cancellation is dropped" {
  expect advice_for([
    ok("a", 1, cancellation),
    failed("b", 2, reactivation),
    ok("c", 3, cancellation),
  ]) == (:drop, :would_revive)
}

test "a later cancellation stops a revival even if it failed too" {
  expect advice_for([
    ok("a", 1, cancellation),
    failed("b", 2, reactivation),
    failed("c", 3, cancellation),
  ]) == (:drop, :would_revive)
}

test "a reactivation that nothing canceled afterward is replayed" {
  expect advice_for([ok("a", 1, cancellation), failed("b", 2, reactivation)])
    == (:replay, :still_fits)
}

test "a cancellation at the same instant stops a revival, whichever is listed first" {
  expect advice_for([ok("a", 1, cancellation), failed("b", 1, reactivation)])
    == (:drop, :would_revive)
}

test "an event that a later one has replaced is dropped" {
  expect advice_for([failed("a", 1, upgrade("Pro")), ok("b", 2, upgrade("Max"))])
    == (:drop, :overtaken([:plan]))
  expect advice_for([failed("a", 1, renewal(2)), ok("b", 2, renewal(3))])
    == (:drop, :overtaken([:paid_through]))
  expect advice_for([failed("a", 1, cancellation), ok("b", 2, reactivation)])
    == (:drop, :overtaken([:status]))
}

test "two failures that undo each other are both dropped" {
  expect advice_for([failed("a", 1, missed_payment), failed("b", 2, reactivation)])
    == (:drop, :overtaken([:status]))
}

test "a lost cancellation isn't replayed for a customer who came back, whatever the status is now" {
  expect advice_for([
    ok("a", 1, missed_payment),
    failed("b", 2, cancellation),
    failed("c", 3, reactivation),
  ]) == (:drop, :overtaken([:status]))
}

test "a renewal doesn't clear a later missed payment" {
  expect advice_for([failed("a", 1, renewal(2)), ok("b", 2, missed_payment)])
    == (:correct(Patch { paid_through: month(2) }), :overtaken([:status]))
}

test "a lost signup keeps the plan and the seats that came after it" {
  log = [failed("a", 1, signup), ok("b", 2, upgrade("Pro")), ok("c", 3, more_seats(2))]
  failure = Incident(log).failures[0]
  expect advise(failure, failure.present).choice
    == :correct(Patch { seats: :total(7), paid_through: month(1) })
}

test "an event that would change nothing is dropped" {
  expect advice_for([failed("a", 1, upgrade("Basic"))]) == (:drop, :changes_nothing)
}
