import ./fixtures {
  cancellation, date_only, failed, minutes_a_day, more_seats, ok, renewal, signup, upgrade,
}

test "each account has its own history, and the queue is in time order across them" {
  incident = Incident([
    failed("c", 7, upgrade("Pro")),
    ok("a", 1, signup),
    failed("b", 3, renewal(2), account: "zed"),
    ok("d", 9, cancellation, account: "zed"),
  ])
  expect incident.histories.map((account, it) => (account[..], it.events.size))
    == [("acme", 2), ("zed", 2)]
  expect incident.failures.map(failure => failure.event.id) == ["b", "c"]
  expect incident.failures.map(failure => failure.later_cancellation is not none) == [true, false]
}

test "a failure is weighed with earlier failures and later successes, but not later failures" {
  incident = Incident([
    ok("a", 1, signup),
    failed("b", 2, more_seats(1)),
    failed("c", 3, more_seats(10)),
    ok("d", 4, more_seats(100)),
    failed("e", 5, more_seats(1000)),
  ])
  failure = incident.failures[1]
  expect (failure.without_it.seats, failure.with_it.seats) == (:total(106), :total(116))
  expect (failure.present.seats, failure.proper.seats) == (:total(105), :total(1116))
}

test "a cancellation at the same instant counts as later, and an earlier one doesn't" {
  tied = Incident([ok("a", 2, cancellation), failed("b", 2, renewal(2))])
  expect tied.failures[0].later_cancellation is not none
  earlier = Incident([ok("a", 1, cancellation), failed("b", 2, renewal(2))])
  expect earlier.failures[0].later_cancellation is none
}

fn is_canceled_later(cancellations: List<Delivery>, at: Int) -> Bool {
  failures = Incident(cancellations + [failed("b", at, renewal(2))]).failures
  failures.any(it => it.event.id == "b" and it.later_cancellation is not none)
}

test "a cancellation with only a date counts as later to the end of that day, if it failed too" {
  vague =
    date_only(each(ok("a", minutes_a_day, cancellation), failed("a", minutes_a_day, cancellation)))
  times = [0, minutes_a_day, 2 * minutes_a_day - 1, 2 * minutes_a_day]
  expect times.map(at => is_canceled_later([vague], at)) == [true, true, true, false]
  expect not is_canceled_later([Delivery { ..vague, account: "zed" }], minutes_a_day + 1)
}

test "midnight is exact unless a line that the cancellation dates from has only the date" {
  exact = ok("a", 0, cancellation)
  expect not is_canceled_later([exact], 1)
  expect is_canceled_later([exact, date_only(exact)], 1)
  expect is_canceled_later([date_only(exact), exact], 1)
  expect not is_canceled_later([exact, date_only(ok("a", minutes_a_day, cancellation))], 1)
}

expect Incident([]).failures.is_empty()
