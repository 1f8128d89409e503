import ./fixtures { cancellation, failed, minute, more_seats, ok, renewal, untimed }
import ./incident { Incident }
import ./model
import ./outages { Small }

fn order_of(log: [Delivery], account: Str = "acme") -> List<Text> {
  Incident(log).histories[account].successes.map(line => line.id)
}

const lost = failed("a", 1, renewal(2))
const retry = untimed(ok("a", 1, renewal(2)))

test "a retry with its event's time runs after the successes above it, and before later ones" {
  log = [lost, ok("b", 5, cancellation), retry, ok("c", 5, more_seats(1))]
  expect order_of(log) == ["b", "a", "c"]
  expect Incident(log).events.map(event => event.id) == ["a", "b", "c"]
}

test "a retry waits for a success above it that was itself late, or a retry" {
  late = Delivery { ..ok("b", 0, cancellation), processed: minute(9) }
  expect order_of([late, lost, ok("c", 5, more_seats(1)), retry]) == ["c", "b", "a"]
  other = ok("b", 2, cancellation)
  expect order_of([lost, other, ok("c", 5, more_seats(1)), untimed(other), retry])
    == ["b", "c", "b", "a"]
}

test "a retry doesn't wait for a failure, or for another account" {
  above = each(failed("b", 9, cancellation), ok("b", 9, cancellation, account: "zed"))
  expect order_of([lost, above, retry, ok("c", 5, cancellation)]) == ["a", "c"]
}

test "a success stays at its time if it has a processed_at, a time of its own or no line above" {
  canceled = ok("b", 5, cancellation)
  expect order_of([lost, canceled, ok("a", 1, renewal(2))]) == ["a", "b"]
  expect order_of([lost, canceled, untimed(ok("a", 2, renewal(2)))]) == ["a", "b"]
  expect order_of([canceled, retry, lost]) == ["a", "b"]
}

data Attempt { id: Small, is_acme: Bool, at: Small, processed_at: Small?, has_succeeded: Bool }

test "the successes run in the plain model's order, however the lines are mixed" (
  attempts: List<Attempt>,
) {
  log = attempts.map(attempt => {
    account = if attempt.is_acme { "acme" } else { "zed" }
    Delivery {
      ..ok("{account}{attempt.id}", attempt.at, cancellation, account),
      processed: minute(attempt.processed_at else attempt.at),
      has_processed_at: attempt.processed_at is not none,
      has_succeeded: attempt.has_succeeded,
    }
  })

  for account in Set.of(log.map(line => line.account)) {
    expect order_of(log, account) == model.as_run(log, account).map(line => line.id)
  }
}
