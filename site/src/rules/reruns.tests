// She runs some of the list, and pastes the new log.
import ./events { Delivery }
import ./fixtures { cancellation, failed, missed_payment, more_seats, ok, signup, upgrade }
import ./incident { Incident }
import ./model
import ./outages { Outage, deliveries_of }
import ./queue { with_advice }
import ./repairs { Repair, repair_list }
import ./subscription { Change, Field, Patch, Seats, correction }
import ./verdicts { outcomes }

type Run = succeeds | fails_again | is_skipped

fn advised_steps(log: [Delivery]) -> List<Repair> {
  incident = Incident(log)
  repair_list(incident, with_advice(incident, Map(), :every_account))
}

// The log, once each step has gone as `runs` says. Any steps beyond those are skipped.
fn log_after(log: [Delivery], steps: [Repair], runs: [Run]) -> List<Delivery> {
  start = (log.map(line => line.processed.ms()).max() else 0) / 60_000 + 1
  var lines = log.list()
  for position, step in steps {
    line = ok(step.id, start + position, step.change, step.event.account)
    match runs.get(position) else :is_skipped {
      :succeeds => lines.push(line)
      :fails_again => lines.push(Delivery { ..line, has_succeeded: false })
      :is_skipped => {}
    }
  }

  lines
}

fn upgrade_with(plan: Str, seats: Int) -> Change {
  Change { kind: :upgraded, patch: Patch { plan, seats: :shift(seats) } }
}

test "seats that a correction has made up for aren't counted again" {
  log = [
    ok("a", 1, signup),
    failed("b", 2, upgrade_with("Team", 2)),
    failed("c", 3, more_seats(3)),
    ok("d", 4, upgrade("Max")),
  ]
  steps = advised_steps(log)
  expect steps.map(step => step.change) == [correction(Patch { seats: :total(7) }), more_seats(3)]

  next_log = log_after(log, steps, [:succeeds, each(Run.is_skipped, Run.fails_again)])
  next_steps = advised_steps(next_log)
  expect model.after_running(next_log, next_steps, "acme").seats == :total(10)
  expect next_steps.map(step => step.id) == ["c"]
}

// What the advice on the new log sends, and the seats that it ends with.
fn second_round(log: [Delivery], runs: [Run]) -> (List<Text>, Seats) {
  next_log = log_after(log, advised_steps(log), runs)
  steps = advised_steps(next_log)
  (steps.map(step => step.id), model.after_running(next_log, steps, "acme").seats)
}

const three_upgrades: List<Delivery> = [
  failed("b", 2, upgrade_with("Team", 2)),
  failed("c", 3, upgrade_with("Pro", 3)),
  failed("d", 4, more_seats(4)),
  ok("e", 5, upgrade("Max")),
]

test "a correction's total makes up for the failures before it too" {
  log = [ok("a", 1, signup)] + three_upgrades
  first = each(Run.succeeds, Run.fails_again, Run.is_skipped)
  expect second_round(log, [first, :succeeds]) == (["d"], :total(14))
}

test "a correction that failed again is sent under a new id, and only once" {
  log = [ok("a", 1, signup)] + three_upgrades
  expect second_round(log, [:succeeds, :fails_again, :succeeds]) == (["fix2_c"], :total(14))
}

test "seats aren't counted again where the log never gives a total" {
  expect second_round(three_upgrades, [:succeeds]) == (["fix2_c", "d"], :shift(9))
  expect second_round(three_upgrades, [:is_skipped, :succeeds]).1 == :shift(9)
}

test "a replay that ran out of turn, and stopped at no seats, is made up for" {
  log = [
    ok("a", 1, signup),
    failed("b", 2, more_seats(3)),
    failed("c", 3, more_seats(-7)),
    ok("d", 4, more_seats(5)),
  ]
  expect second_round(log, [:fails_again, :succeeds]) == (["b"], :total(6))
}

test "a correction's total stands where the log has none, and only later seats are added to it" {
  log = [
    failed("a", 1, more_seats(2)),
    ok("fix", 2, correction(Patch { seats: :total(20) })),
    failed("b", 3, more_seats(3)),
  ]
  expect advised_steps(log).map(step => step.id) == ["b"]
}

test "a correction that gave a lost total has made up for the changes before that total" {
  log = [
    ok("fix", 1, correction(Patch { seats: :total(5) })),
    failed("a", 2, more_seats(1)),
    failed("b", 3, signup),
    failed("c", 4, more_seats(2)),
  ]
  expect model.after_running(log, advised_steps(log), "acme").seats == :total(7)
}

test "whichever steps ran, any three changes of seats end right, and then need nothing more" {
  set_time_limit(120s)
  changes = [more_seats(2), more_seats(-6), upgrade_with("Team", 3), signup]
  lines = changes.flat_map(change => [ok("", 0, change), failed("", 0, change)])
  start: List<Delivery> = each([ok("signup", 0, signup)], [])
  (first, second, third) = (each(0..lines.size), each(0..lines.size), each(0..lines.size))
  var log = copy start
  for position, line in [lines[first], lines[second], lines[third]] {
    log.push(Delivery {
      ..ok("e{position}", position + 1, line.change),
      has_succeeded: line.has_succeeded,
    })
  }

  log.push(ok("last", 4, upgrade("Max")))
  steps = advised_steps(log)
  for runs in all_runs(steps.size) {
    next_log = log_after(log, steps, runs)
    next_steps = advised_steps(next_log)
    expect model.after_running(next_log, next_steps, "acme") == model.proper(log, "acme")
    last_log = log_after(next_log, next_steps, List.filled(next_steps.size, Run.succeeds))
    expect advised_steps(last_log).is_empty()
  }
}

fn all_runs(count: Int) -> List<List<Run>> {
  if count == 0 { return [[]] }
  all_runs(count - 1).flat_map(earlier => Run.all.map(run => earlier + [run]))
}

// A correction that cancels would count as a later cancellation in the new log, and block the
// signup.
test "a first round can't leave a customer who came back stuck as canceled" {
  log = [
    failed("a", 1, Change { kind: :canceled, patch: Patch { plan: "Pro" } }),
    failed("b", 2, signup),
    ok("c", 3, Change { kind: :seats_changed, patch: Patch { plan: "Max", seats: :total(1) } }),
  ]
  next_log = log_after(log, advised_steps(log), [each(Run.succeeds, Run.fails_again)])
  expect model.after_running(next_log, advised_steps(next_log), "acme") == model.proper(log, "acme")
}

test "a status that no failure spoiled may be left wrong, and the account then still differs" {
  log = [
    failed("a", 1, missed_payment),
    failed("b", 2, Change { kind: :payment_failed, patch: Patch { plan: "Pro" } }),
    ok("c", 3, cancellation),
    ok("mistake", 4, correction(Patch { status: :active })),
  ]
  next_log = log_after(log, advised_steps(log), [:is_skipped, :succeeds])
  expect outcomes(Incident(next_log), advised_steps(next_log))[0].verdict is :differs
}

test "however much of the list ran, the next advice still gets each value that was promised" (
  outage: Outage,
  runs: [Run; 12],
) {
  log = deliveries_of(outage)
  steps = advised_steps(log)
  next_log = log_after(log, steps, runs)
  next_steps = advised_steps(next_log)
  for account in ["acme", "zed"] {
    proper = model.proper(log, account)
    promised = model.after_running(log, steps, account)
    final = model.after_running(next_log, next_steps, account)
    for field in Field.all {
      // The advice only makes up for failures, so it mends any other wrong status only in passing.
      if field is :status
          and model.present(log, account).status != model.with_only_losses(log, account).status {
        continue
      }

      if promised.agrees_on(field, proper) { expect final.agrees_on(field, proper) }
    }
  }
}
