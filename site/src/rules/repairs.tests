import ./fixtures { cancellation, choices_from, failed, month, more_seats, ok, renewal, upgrade }
import ./subscription { Patch }

test "the list is in the order of the events, whatever order they were decided in" {
  incident = Incident([
    failed("c", 3, more_seats(1)),
    failed("a", 1, upgrade("Pro")),
    failed("d", 4, cancellation),
    failed("e", 5, renewal(3)),
    failed("b", 2, renewal(2), account: "zed"),
  ])
  choices = choices_from([
    ("c", :replay),
    ("d", :drop),
    ("b", :correct(Patch { plan: "Pro" })),
    ("a", :replay),
  ])
  expect repair_list(incident, choices).map(repair => repair.id) == ["a", "fix1_b", "c"]
}

test "a decision to replay an event that has succeeded sends nothing" {
  incident = Incident([failed("a", 1, more_seats(2)), ok("a", 2, more_seats(2))])
  expect repair_list(incident, choices_from([("a", :replay)])).is_empty()
}

test "a correction doesn't take the id of an earlier one" {
  incident = Incident([failed("a", 1, renewal(2)), ok("fix1_a", 2, upgrade("Pro"))])
  choices = choices_from([("a", :correct(Patch { paid_through: month(2) }))])
  expect repair_list(incident, choices).map(repair => repair.id) == ["fix2_a"]
}
