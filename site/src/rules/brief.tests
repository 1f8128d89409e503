// The brief's rules, tried against the plain model on logs in which anything may have gone wrong.
import ./advice { Choice }
import ./decisions { Decided }
import ./incident { Incident }
import ./model
import ./outages { Outage, closings_of, deliveries_of, whims_of }
import ./previews { foresee }
import ./queue { after_taking_all, with_advice }
import ./repairs { repair_list }
import ./subscription { Field, correction }
import ./verdicts { closing_list, outcomes }

test "the queue has each event that failed, in order of time and then of the log's lines" (
  outage: Outage,
) {
  log = deliveries_of(outage)
  failed = model.first_lines(log)
    .filter(event => log.any(line => line.id == event.id and not line.has_succeeded))
  expect Incident(log).failures.map(failure => failure.event.id) == failed.map(event => event.id)
}

test "whatever is decided, no step repeats an event that has succeeded" (outage: Outage) {
  log = deliveries_of(outage)
  incident = Incident(log)
  steps = repair_list(incident, with_advice(incident, whims_of(outage), :every_account))
  for step in steps {
    expect not model.went_through(log, step.id)
    expect steps.count(other => other.id == step.id) == 1
  }
}

test "no advised step revives a later cancellation, from the top or by itself" (outage: Outage) {
  (log, whims) = (deliveries_of(outage), whims_of(outage))
  incident = Incident(log)
  steps = repair_list(incident, with_advice(incident, whims, :every_account))
  for position, step in steps {
    if whims.has(step.event.id) { continue }
    expect not model.revives_after(log, steps[..position], step)
    expect not model.revives_after(log, [], step)
  }
}

test "taking all the advice leaves just the accounts that were renewed after canceling" (
  outage: Outage,
) {
  (log, whims) = (deliveries_of(outage), whims_of(outage))
  incident = Incident(log)
  taken = after_taking_all(incident, whims)
  for entry in queue.entries(incident, whims) {
    is_hers = not model.renewed_after_canceling(log, entry.failure.event.account).is_empty()
    expected: Choice? = if is_hers { entry.choice } else { entry.choice_or_advice() }
    expect taken.get(entry.id()) == expected
    expect entry.is_skipped_by_take_all() == not taken.has(entry.id())
  }
}

test "each verdict is what running the list would show" (outage: Outage, takes_advice: Bool) {
  (log, whims) = (deliveries_of(outage), whims_of(outage))
  incident = Incident(log)
  steps = repair_list(
    incident,
    if takes_advice { with_advice(incident, whims, :every_account) } else { whims },
  )
  results = outcomes(incident, steps)
  expect results.size == Set.of(log.map(line => line.account)).size
  for outcome in results {
    (present, proper) = (model.present(log, outcome.account), model.proper(log, outcome.account))
    final = model.after_running(log, steps, outcome.account)
    expect (outcome.present, outcome.final, outcome.proper) == (present, final, proper)
    expect (outcome.verdict is :repaired) == (final == proper and present != proper)
    expect (outcome.verdict is :differs) == (final != proper)
  }
}

test "each preview is what running the list would show after that choice" (outage: Outage) {
  (log, whims) = (deliveries_of(outage), whims_of(outage))
  incident = Incident(log)
  for entry in queue.entries(incident, whims) {
    event = entry.failure.event
    for choice in [Choice.replay, :drop, :correct(entry.correction())] {
      var chosen = copy whims
      chosen[event.id] = choice
      expect foresee(incident, Decided { choices: whims }, event, choice).final
        == model.after_running(log, repair_list(incident, chosen), event.account)
    }
  }
}

test "a closing correction only mends, revives only after a comeback, and has a new id" (
  outage: Outage,
  left_out: Field?,
) {
  log = deliveries_of(outage)
  incident = Incident(log)
  steps = repair_list(incident, whims_of(outage))
  results = outcomes(incident, steps, closings_of(left_out))
  closings = closing_list(results)
  ids = steps.map(step => step.id) + closings.map(closing => closing.id)
  expect Set.of(ids).size == ids.size and not ids.any(id => model.went_through(log, id))
  for outcome in results {
    account = outcome.account
    (before, proper) = (model.after_running(log, steps, account), model.proper(log, account))
    var final = copy before
    for closing in closings.filter(it => it.account == account) {
      final = model.handled(final, correction(closing.patch))
      expect final != before
      for state in [before, model.present(log, account)] {
        stays_canceled = model.is_canceled(model.handled(state, correction(closing.patch)))
        expect not model.is_canceled(state) or stays_canceled or model.came_back(log, account)
      }
    }

    for field in Field.all {
      expect final.agrees_on(field, before) or field != left_out and final.agrees_on(field, proper)
    }

    expect outcome.final == final and (outcome.verdict is :differs) == (final != proper)
  }
}
