import ./rules/advice { Choice }
import ./rules/events { Delivery }
import ./rules/fixtures { cancellation, failed, more_seats, ok, reactivation, renewal }
import ./rules/incident { Incident }
import ./rules/queue

fn causes_in(log: [Delivery], choice_for_a: Choice = :drop) -> List<Text> {
  incident = Incident(log)
  likely_causes(
    incident.histories["acme"],
    queue.entries(incident, Map.of(["a"], id => (id, choice_for_a))),
  )
}

test "undecided failures and choices against the advice are named" {
  log = [failed("a", 1, more_seats(1)), failed("b", 2, more_seats(2))]
  expect causes_in(log) == ["1 failure is undecided.", "The choice for a isn't the advised one."]
  expect causes_in(log, choice_for_a: :replay) == ["1 failure is undecided."]
}

test "deliveries that succeeded at the wrong time are named" {
  log = [
    failed("a", 1, renewal(2)),
    ok("b", 2, cancellation),
    ok("b", 3, cancellation),
    ok("a", 4, renewal(2)),
  ]
  expect causes_in(log) == ["b was applied twice.", "a was applied after later events."]
}

test "a tie that held back a revival is named" {
  expect causes_in([ok("b", 1, cancellation), failed("a", 1, reactivation)])
    == ["a has the same time as a cancellation, so check which came first."]
}
