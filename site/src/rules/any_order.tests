// A search, a filter or a click lets her take the failures in any order.
import ./decisions { Choices }
import ./events { Delivery }
import ./fixtures { cancellation, failed, more_seats, ok, signup, upgrade }
import ./incident { Incident }
import ./model
import ./outages { Outage, deliveries_of, whims_of }
import ./queue { entries, with_advice }
import ./repairs { Repair, repair_list }
import ./subscription { Change, Patch }

// The list, once she has taken the advice that's shown for this failure, and then all the rest.
fn list_starting_with(id: Str, log: [Delivery]) -> List<Repair> {
  incident = Incident(log)
  var choices = Choices()
  for entry in entries(incident, Map()) {
    if entry.id() == id { choices[id] = entry.advice.choice }
  }

  repair_list(incident, with_advice(incident, choices, :every_account))
}

test "a replay isn't advised if the advice for an earlier failure would make it a revival" {
  log = [
    ok("a", 1, signup),
    failed("b", 2, cancellation),
    failed("c", 3, upgrade("Team")),
    failed("d", 4, cancellation),
  ]
  steps = list_starting_with("c", log)
  for position, step in steps { expect not model.revives_after(log, steps[..position], step) }

  expect model.after_running(log, steps, "acme") == model.proper(log, "acme")
}

test "a correction's total leaves room for the seats of an earlier failure that's undecided" {
  log = [
    ok("a", 1, signup),
    failed("b", 2, more_seats(2)),
    failed("c", 3, Change { kind: :upgraded, patch: Patch { plan: "Team", seats: :shift(3) } }),
    ok("d", 4, cancellation),
  ]
  expect model.after_running(log, list_starting_with("c", log), "acme").seats == :total(10)
}

// So all that holds of "Take all the advice" also holds of advice that she takes one at a time.
test "advice that's taken in any order gives the list that taking it all at once does" (
  outage: Outage,
  picks: [u8; 12],
) {
  incident = Incident(deliveries_of(outage))
  var choices = whims_of(outage)
  at_once = repair_list(incident, with_advice(incident, choices, :every_account))
  for pick in picks {
    undecided = entries(incident, choices).filter(entry => entry.choice is none)
    if undecided.is_empty() { break }
    entry = undecided[Int(pick) % undecided.size]
    choices[entry.id()] = entry.advice.choice
  }

  expect repair_list(incident, choices) == at_once
}
