// Which accounts are offered a closing correction, and which of them "Close them all" takes.
import ./closing { closable }
import ./history { History }
import ./incident { Incident }
import ./queue { Entry, entries }
import ./repairs { Decided, Outcome, with_closing }
import ./subscription { Field }

pub data Offer { account: Text, fields: List<Field>, is_left_to_her: Bool }

// `own` are the account's entries.
fn offer_for(history: History, outcome: Outcome, own: [Entry]) -> Offer? {
  if outcome.closing is not none or own.any(entry => entry.choice is none) { return none }
  fields = closable(history, outcome.unclosed)
  if fields.is_empty() { return none }
  is_left_to_her =
    history.doubtful_renewal is not none or own.any(entry => entry.is_against_advice())
  Offer { account: outcome.account, fields, is_left_to_her }
}

pub fn offers_in(incident: Incident, queue: [Entry], results: [Outcome]) -> List<Offer> {
  by_account = queue.group_by(entry => entry.failure.event.account)
  results.filter_map(
    it => offer_for(incident.histories[it.account], it, by_account.get(it.account) else [])
  )
}

// What "Close them all" does, and what its preview shows.
pub fn after_closing_all(incident: Incident, decided: Decided) -> Decided {
  var next = copy decided
  for offer in offers_in(incident, entries(incident, decided.failures), decided.results(incident)) {
    if not offer.is_left_to_her { next.closings[offer.account] = offer.fields }
  }

  next
}
