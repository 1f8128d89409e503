import ./fixtures { choices_from, failed, more_seats, ok, signup }

test "a preview includes the account's other repairs, and no other account's" {
  incident = Incident([
    ok("a", 1, signup),
    failed("b", 2, more_seats(1)),
    failed("c", 3, more_seats(10)),
    failed("d", 4, more_seats(100), account: "zed"),
  ])
  choices = choices_from([("b", :drop), ("c", :replay), ("d", :replay)])
  outcome = foresee(incident, Decided { choices }, incident.failures[0].event, :replay)
  expect outcome.final.seats == :total(16) and outcome.verdict == :repaired
}
