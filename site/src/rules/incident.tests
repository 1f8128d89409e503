import ./fixtures { cancellation, failed, more_seats, ok, renewal, signup, upgrade }

test "each account has its own history, and the queue is in time order across them" {
  incident = Incident([
    failed("c", 7, upgrade("Pro")),
    ok("a", 1, signup),
    failed("b", 3, renewal(2), account: "zed"),
    ok("d", 9, cancellation, account: "zed"),
  ])
  expect incident.histories.map((account, it) => (account[..], it.events.size))
    == [("acme", 2), ("zed", 2)]
  expect incident.failures.map(failure => failure.event.id) == ["b", "c"]
  expect incident.failures.map(failure => failure.later_cancellation is not none) == [true, false]
}

test "a failure is weighed with earlier failures and later successes, but not later failures" {
  incident = Incident([
    ok("a", 1, signup),
    failed("b", 2, more_seats(1)),
    failed("c", 3, more_seats(10)),
    ok("d", 4, more_seats(100)),
    failed("e", 5, more_seats(1000)),
  ])
  failure = incident.failures[1]
  expect (failure.without_it.seats, failure.with_it.seats) == (:total(106), :total(116))
  expect (failure.present.seats, failure.proper.seats) == (:total(105), :total(1116))
}

test "a cancellation at the same instant counts as later, and an earlier one doesn't" {
  tied = Incident([ok("a", 2, cancellation), failed("b", 2, renewal(2))])
  expect tied.failures[0].later_cancellation is not none
  earlier = Incident([ok("a", 1, cancellation), failed("b", 2, renewal(2))])
  expect earlier.failures[0].later_cancellation is none
}

expect Incident([]).failures.is_empty()
