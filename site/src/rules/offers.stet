// Which accounts are offered a closing correction.
import ./closing { closable }
import ./history { History }
import ./queue { Entry }
import ./repairs { Outcome }
import ./subscription { Field }

pub data Offer { account: Text, fields: List<Field> }

// `own` are the account's entries.
pub fn offer_for(history: History, outcome: Outcome, own: [Entry]) -> Offer? {
  if outcome.closing is not none or own.any(entry => entry.choice is none) { return none }
  fields = closable(history, outcome.unclosed)
  if fields.is_empty() { return none }
  Offer { account: outcome.account, fields }
}
