import ./model
import ./outages { Outage, deliveries_of, whims_of }
import ./queue { with_advice }
import ./repairs { repair_list }

test "closing them all adds the model's to each account that it doesn't leave to her" (
  outage: Outage,
  has_whims: Bool,
  takes_advice: Bool,
  has_closed_zed: Bool,
) {
  log = deliveries_of(outage)
  incident = Incident(log)
  whims = if has_whims { whims_of(outage) } else { Map() }
  var before = Decided {
    choices: if takes_advice { with_advice(incident, whims, :every_account) } else { whims },
  }

  if has_closed_zed { before.closings["zed"] = [:seats] }

  after = after_closing_all(incident, before)
  expect after.choices == before.choices and after_closing_all(incident, after) == after
  steps = repair_list(incident, before.choices)
  for position, outcome in results_of(incident, before) {
    account = outcome.account
    own = entries(incident, before.choices).filter(it => it.failure.event.account == account)
    patch = model.closing(log, model.after_running(log, steps, account), account)
    is_taken = outcome.closing is none
      and not patch.is_empty()
      and own.all(entry => entry.choice is some(choice) and choice == entry.advice.choice)
      and model.renewed_after_canceling(log, account).is_empty()
    closed = results_of(incident, after)[position]
    if is_taken { expect closed.closing?.patch == patch } else { expect closed == outcome }
  }
}
