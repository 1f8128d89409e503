import ./advice { Choice }
import ./events { Delivery }
import ./fixtures { cancellation, failed, more_seats, ok, reactivation, renewal, upgrade }
import ./model
import ./outages { Outage, deliveries_of, whims_of }
import ./repairs { repair_list }

fn marks_if_all_are_replayed(log: [Delivery]) -> List<Mark?> {
  incident = Incident(log)
  repairs = repair_list(incident, Map.of(log, line => (line.id, Choice.replay)))
  marked(incident, repairs).map(step => step.mark)
}

test "of two replays before a cancellation, only the first revives from the top" {
  expect marks_if_all_are_replayed([
    failed("a", 1, renewal(2)),
    failed("b", 2, more_seats(1)),
    failed("c", 3, upgrade("Pro")),
    ok("d", 4, cancellation),
  ]) == [Mark.revives, none, Mark.could_revive]
}

test "a step can revive what a step above it canceled" {
  expect marks_if_all_are_replayed([
    failed("a", 1, cancellation),
    failed("b", 2, renewal(2)),
    failed("c", 3, cancellation),
  ]) == [none, Mark.revives, none]
}

test "a comeback that nothing canceled afterward isn't marked" {
  expect marks_if_all_are_replayed([
    ok("a", 1, cancellation),
    failed("b", 2, reactivation),
    ok("c", 3, cancellation, account: "zed"),
  ]) == [none]
}

test "each mark is what the plain model sees when it runs the list" (outage: Outage) {
  log = deliveries_of(outage)
  incident = Incident(log)
  repairs = repair_list(incident, whims_of(outage))
  for position, step in marked(incident, repairs) {
    from_the_top = model.revives_after(log, repairs[..position], step.repair)
    expect (step.mark is some(:revives)) == from_the_top
    expect (step.mark is not none) == (from_the_top or model.revives_after(log, [], step.repair))
  }
}
