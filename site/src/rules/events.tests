import ./fixtures { cancellation, failed, minute, ok, renewal, signup }

test "the attempts at one id are one event, dated from the earliest" {
  log = [ok("a", 9, renewal(2)), failed("a", 3, renewal(2)), failed("a", 5, renewal(2))]
  expect gather(log).map(it => (it.happened, it.failures, it.successes)) == [(minute(3), 2, 1)]
}

test "events are sorted by time, and a tie keeps the log's order" {
  log = [ok("c", 5, cancellation), failed("b", 5, renewal(2)), ok("a", 1, signup)]
  expect gather(log).map(event => event.id) == ["a", "c", "b"]
}

expect gather([]).is_empty()
