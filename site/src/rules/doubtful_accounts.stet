// The accounts that were renewed after canceling, and that the repair list's screen has to name.
import ./incident { Incident }
import ./queue { Entry }
import ./renewals { DoubtfulRenewal, is_renewed_after_canceling }
import ./verdicts { Outcome }

// `undecided` is the id of the account's first undecided failure.
pub data DoubtfulAccount { key account: Text, pair: DoubtfulRenewal, undecided: Text? }

spec fn undecided_in(queue: [Entry], account: Str) -> [Entry] {
  queue.filter(entry => entry.choice is none).filter(it => it.failure.event.account == account)
}

spec fn is_in_doubt(incident: Incident, outcome: Outcome, undecided: [Entry]) -> Bool {
  history = incident.histories.get(outcome.account) else return false
  is_renewed_after_canceling(history.events, history.successes)
    and (not outcome.final.is_canceled() or not undecided.is_empty())
}

spec fn is_about(incident: Incident, outcome: Outcome, named: DoubtfulAccount) -> Bool {
  named.account == outcome.account
    and incident.histories.get(outcome.account)?.doubtful_renewal == named.pair
}

// `undecided` are the account's own.
fn doubtful_account(incident: Incident, outcome: Outcome, undecided: [Entry]) -> DoubtfulAccount? {
  claim (result is not none) == is_in_doubt(incident, outcome, undecided)
  claim if result is some(named) { is_about(incident, outcome, named) }

  pair = try incident.histories[outcome.account].doubtful_renewal
  if outcome.final.is_canceled() and undecided.is_empty() { return none }
  DoubtfulAccount { account: outcome.account, pair, undecided: undecided.first()?.failure.event.id }
}

// Those with an undecided failure come first, in the queue's order.
pub fn doubtful_accounts_in(
  incident: Incident,
  queue: [Entry],
  results: [Outcome],
) -> List<DoubtfulAccount> {
  claim every outcome in results {
    if is_in_doubt(incident, outcome, undecided_in(queue, outcome.account)) {
      any named in result { named.account == outcome.account }
    }
  }

  claim every named in result {
    any outcome in results {
      is_about(incident, outcome, named)
        and is_in_doubt(incident, outcome, undecided_in(queue, outcome.account))
    }
  }

  waiting = queue.filter(entry => entry.choice is none).group_by(it => it.failure.event.account)
  prove every account: Text {
    (waiting.get(account) else []) == undecided_in(queue, account)
  }

  all_named =
    results.filter_map(it => doubtful_account(incident, it, waiting.get(it.account) else []))
  prove every outcome in results {
    if is_in_doubt(incident, outcome, undecided_in(queue, outcome.account)) {
      any named in all_named { named.account == outcome.account }
    }
  }

  all_named.sorted_by(named => waiting.position(named.account) else waiting.size)
}
