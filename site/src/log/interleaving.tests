// Only an account's own lines say anything about it, so the order between accounts can't matter.
import ./reading { read_log }
import ../rules/advice { Advice }
import ../rules/decisions { Decided }
import ../rules/events { Delivery }
import ../rules/fixtures { ok, signup }
import ../rules/incident { Incident }
import ../rules/outages { Outage, csv_of, deliveries_of }
import ../rules/queue { after_taking_all, entries }
import ../rules/verdicts { Outcome, results_of }

// Takes each next line from the account that `picks` names, so each keeps its own order.
fn interleaved(log: [Delivery], picks: [u8]) -> List<Delivery> {
  var runs = log.group_by(line => line.account).values(), mixed = List<Delivery>()
  for pick in picks {
    if runs.is_empty() { break }
    at = Int(pick) % runs.size
    mixed.push(runs[at].remove(0))
    runs.retain(run => not run.is_empty())
  }

  mixed + runs.flat_map(run => run)
}

// The advice for each failure, and each account's outcome before and after all of it is taken.
fn answers(log: [Delivery]) -> (Map<Text, Advice>, List<Outcome>) {
  incident = Incident(read_log(csv_of(log)).deliveries)
  advised = Decided { choices: after_taking_all(incident, Map()) }
  (
    Map.of(entries(incident, Map()), entry => (entry.failure.event.id, entry.advice)),
    (results_of(incident, Decided {}) + results_of(incident, advised)).sorted_by(
      it => it.account[..]
    ),
  )
}

test "how accounts' lines are interleaved never changes an account's advice or verdict" (
  outage: Outage,
  signup_times: List<u8>,
  is_reversed: Bool,
  picks: List<u8>,
) {
  var log = deliveries_of(outage)
  for number, at in signup_times {
    log.push(ok("s{number}", at, signup, account: "new{number}"))
  }

  if is_reversed { log.reverse() }
  expect answers(interleaved(log, picks)) == answers(log)
}
