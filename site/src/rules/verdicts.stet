// Judges each account by what the repair list would leave, closing corrections included.
import ./closing { Closing, Closings, closes, closing_for }
import ./decisions { Decided }
import ./history { History }
import ./incident { Incident }
import ./repairs { Repair, repair_list }
import ./subscription { Patch, Subscription, applied, correction }

pub table Verdict | label: Str {
  differs         | "Still differs"
  repaired        | "Repaired"
  already_right   | "Already right"
}

// Where an account stands once its repairs have run, and then its closing correction.
pub type Outcome {
  pub readonly account: Text,
  pub readonly present: Subscription,
  pub readonly repairs: List<Repair>,
  pub readonly unclosed: Subscription,
  pub readonly closing: Closing?,
  pub readonly final: Subscription,
  pub readonly proper: Subscription,
  pub readonly verdict: Verdict,
}
  claim @unclosed == applied(@present, @repairs.map(repair => repair.change))
  claim if @closing is some(closing) {
    closing.account == @account and @final == @unclosed.after(correction(closing.patch))
  } else {
    @final == @unclosed
  }
  claim (@verdict == :differs) == (@final != @proper)
  claim (@verdict == :already_right) == (@present == @proper and @final == @proper)

// Its closing correction sets just those of the values that she wants that it can, under a new id.
spec fn is_closed_as_wanted(
  incident: Incident,
  history: History,
  closings: Closings,
  outcome: Outcome,
) -> Bool {
  wanted = closings.get(outcome.account) else return outcome.closing is none
  closes(history, outcome.unclosed, wanted, outcome.closing?.patch else Patch {})
    and (if outcome.closing is some(closing) { not incident.ids.has(closing.id) })
}

fn judge(
  incident: Incident,
  history: History,
  take repairs: List<Repair>,
  closings: Closings,
) -> Outcome {
  claim result.account == history.account and result.repairs == repairs
  claim result.present == history.present and result.proper == history.proper
  claim is_closed_as_wanted(incident, history, closings, result)

  (account, present, proper) = (history.account, history.present, history.proper)
  unclosed = present.after_all(repairs.map(repair => repair.change))
  closing: Closing? = if closings.get(account) is some(wanted) {
    closing_for(history, unclosed, wanted, incident.ids)
  } else {
    none
  }

  final = if closing is some(it) { unclosed.after(correction(it.patch)) } else { unclosed }
  verdict: Verdict = if final != proper {
    :differs
  } else if present != proper {
    :repaired
  } else {
    :already_right
  }

  Outcome { account, present, repairs, unclosed, closing, final, proper, verdict }
}

pub fn outcomes(
  incident: Incident,
  repairs: [Repair],
  closings: Closings = Map(),
) -> List<Outcome> {
  claim result.map(outcome => outcome.account) == incident.histories.keys()
  claim every outcome in result {
    outcome.present == incident.histories[outcome.account].present
      and outcome.proper == incident.histories[outcome.account].proper
      and outcome.repairs == repairs.filter(repair => repair.event.account == outcome.account)
  }

  claim every outcome in result {
    is_closed_as_wanted(incident, incident.histories[outcome.account], closings, outcome)
  }

  by_account = repairs.group_by(repair => repair.event.account)
  incident.histories.keys().map(
    account => judge(
      incident,
      incident.histories[account],
      by_account.get(account) else [],
      closings,
    )
  )
}

pub fn results_of(incident: Incident, decided: Decided) -> List<Outcome> {
  outcomes(incident, repair_list(incident, decided.choices), decided.closings)
}

// One account's outcome, without the cost of judging the others.
pub fn outcome_of(incident: Incident, decided: Decided, account: Str) -> Outcome {
  steps = repair_list(incident, decided.choices)
  repairs = steps.filter(repair => repair.event.account == account)
  judge(incident, incident.histories[account], repairs, decided.closings)
}

// The end of the list, which follows all of `repair_list`, and depends on what that leaves.
pub fn closing_list(results: [Outcome]) -> List<Closing> {
  claim is_permutation(result, results.filter_map(outcome => outcome.closing))
  claim result.is_sorted_by(closing => closing.account)

  results.filter_map(outcome => outcome.closing).sorted_by(closing => closing.account)
}
