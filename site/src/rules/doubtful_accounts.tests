import ./decisions { Decided }
import ./model
import ./outages { BillingOutage, Outage, closings_of, deliveries_of, twists_of, whims_of }
import ./queue { entries, with_advice }
import ./repairs { repair_list }
import ./subscription { Field, correction }
import ./verdicts { results_of }

test "an account that was renewed after canceling is named while it's undecided or ends up live" (
  billing: BillingOutage,
  afterward: Outage?,
  takes_advice: Bool,
  closes: Bool,
  left_out: Field?,
) {
  outage = twists_of(billing) + (afterward else [])
  (log, whims) = (deliveries_of(outage), whims_of(outage))
  incident = Incident(log)
  decided = Decided {
    choices: if takes_advice { with_advice(incident, whims, :every_account) } else { whims },
    closings: if closes { closings_of(left_out) } else { Map() },
  }

  results = results_of(incident, decided)
  all_named = doubtful_accounts_in(incident, entries(incident, decided.choices), results)
  for outcome in results {
    account = outcome.account
    var final = model.after_running(log, repair_list(incident, decided.choices), account)
    if outcome.closing is some(closing) { final = model.handled(final, correction(closing.patch)) }
    undecided = model.first_lines(log).first_where(
      event => event.account == account
        and not decided.choices.has(event.id)
        and log.any(line => line.id == event.id and not line.has_succeeded)
    )

    pair = model.renewed_after_canceling(log, account)
    is_named = not pair.is_empty() and (undecided is not none or not model.is_canceled(final))
    own = all_named.filter(named => named.account == account)
    expect own.size == if is_named { 1 } else { 0 }
    for named in own {
      expect pair == [named.pair.cancellation.id, named.pair.renewal.id]
      expect named.undecided == undecided?.id
    }
  }
}
