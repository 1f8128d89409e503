// Which accounts are offered a closing correction, and which of them "Close them all" takes.
import ./closing { Closings, can_close, closable }
import ./decisions { Decided }
import ./incident { Incident }
import ./queue { Entry, entries }
import ./renewals { is_renewed_after_canceling }
import ./subscription { Field }
import ./verdicts { Outcome, results_of }

pub data Offer { account: Text, fields: List<Field>, is_skipped_by_close_all: Bool }

spec fn entries_of(queue: [Entry], account: Str) -> [Entry] {
  queue.filter(entry => entry.failure.event.account == account)
}

spec fn is_offered(incident: Incident, own: [Entry], outcome: Outcome) -> Bool {
  outcome.closing is none and own.all(entry => entry.choice is not none) and any field: Field {
    can_close(incident.histories[outcome.account], outcome.unclosed, field)
  }
}

// It was renewed after canceling, or one of her choices for it goes against the advice.
spec fn needs_her_judgment(incident: Incident, own: [Entry], account: Str) -> Bool {
  history = incident.histories[account]
  is_renewed_after_canceling(history.events, history.successes)
    or own.any(entry => entry.choice != entry.advice.choice)
}

spec fn are_all_closable(incident: Incident, outcome: Outcome, fields: [Field]) -> Bool {
  every field: Field {
    fields.has(field) == can_close(incident.histories[outcome.account], outcome.unclosed, field)
  }
}

spec fn is_offer_for(incident: Incident, own: [Entry], outcome: Outcome, offer: Offer) -> Bool {
  is_offered(incident, own, outcome)
    and offer.account == outcome.account
    and are_all_closable(incident, outcome, offer.fields)
    and offer.is_skipped_by_close_all == needs_her_judgment(incident, own, outcome.account)
}

// `own` are the account's entries.
fn offer_for(incident: Incident, outcome: Outcome, own: [Entry]) -> Offer? {
  claim if result is some(offer) {
    is_offer_for(incident, own, outcome, offer)
  } else {
    not is_offered(incident, own, outcome)
  }

  if outcome.closing is not none or own.any(entry => entry.choice is none) { return none }
  history = incident.histories[outcome.account]
  fields = closable(history, outcome.unclosed)
  if fields.is_empty() { return none }
  prove can_close(history, outcome.unclosed, fields[0])
  is_skipped_by_close_all =
    history.doubtful_renewal is not none or own.any(entry => entry.is_against_advice())
  Offer { account: outcome.account, fields, is_skipped_by_close_all }
}

pub fn offers_in(incident: Incident, queue: [Entry], results: [Outcome]) -> List<Offer> {
  claim every offer in result {
    any outcome in results {
      is_offer_for(incident, entries_of(queue, outcome.account), outcome, offer)
    }
  }

  claim every outcome in results {
    if is_offered(incident, entries_of(queue, outcome.account), outcome) {
      any offer in result { offer.account == outcome.account }
    }
  }

  by_account = queue.group_by(entry => entry.failure.event.account)
  results.filter_map(it => offer_for(incident, it, by_account.get(it.account) else []))
}

// What "Close them all" does, and what its preview shows.
pub fn after_closing_all(incident: Incident, decided: Decided) -> Decided {
  claim result.choices == decided.choices

  // It closes all that it can of each account that's offered one, unless that needs her
  // judgment, and no other.
  claim if entries(incident, decided.choices) returns queue {
    if results_of(incident, decided) returns results {
      every outcome in results {
        account = outcome.account
        own = entries_of(queue, account)
        if is_offered(incident, own, outcome) and not needs_her_judgment(incident, own, account) {
          result.closings.has(account)
            and are_all_closable(incident, outcome, result.closings[account])
        } else {
          result.closings.get(account) == decided.closings.get(account)
        }
      }
    }
  }

  offers = offers_in(incident, entries(incident, decided.choices), results_of(incident, decided))
  Decided { ..decided, closings: with_offers_taken(decided.closings, offers) }
}

fn with_offers_taken(closings: Closings, offers: [Offer]) -> Closings {
  claim has_taken(closings, offers, result)

  var all = copy closings
  for offer in offers {
    if not offer.is_skipped_by_close_all { all[offer.account] = offer.fields }
  }

  all
}

spec fn has_taken(before: Closings, offers: [Offer], after: Closings) -> Bool {
  every account: Text {
    if offers.any(it => it.account == account and not it.is_skipped_by_close_all) {
      offers.any(it => it.account == account and after.get(account) == it.fields)
    } else {
      after.get(account) == before.get(account)
    }
  }
}
