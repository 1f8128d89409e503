// The accounts that were renewed after canceling, and that the repair list's screen has to name.
import ./incident { Incident }
import ./queue { Entry }
import ./renewals { DoubtfulRenewal, is_renewed_after_canceling }
import ./repairs { Outcome }

// `undecided` is the id of the account's first failure that's left to her.
pub data Doubt { key account: Text, pair: DoubtfulRenewal, undecided: Text? }

spec fn is_in_doubt(incident: Incident, queue: [Entry], outcome: Outcome) -> Bool {
  history = incident.histories.get(outcome.account) else return false
  is_renewed_after_canceling(history.events, history.successes)
    and (not outcome.final.is_canceled()
      or queue.any(it => it.failure.event.account == outcome.account and it.choice is none))
}

pub fn doubts_in(incident: Incident, queue: [Entry], results: [Outcome]) -> List<Doubt> {
  claim every outcome in results {
    if is_in_doubt(incident, queue, outcome) { result.any(it => it.account == outcome.account) }
  }

  queue
    .filter(entry => entry.is_left_to_her())
    .group_by(entry => entry.failure.event.account)
    .values()
    .filter_map(own => Doubt {
      account: own[0].failure.event.account,
      pair: try own[0].failure.doubtful_renewal,
      undecided: own[0].id(),
    })
}
