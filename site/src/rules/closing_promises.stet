// What's proved of the whole list, with its closing corrections, whatever has been decided or
// saved.
import ./closing { Closing, came_back, writes }
import ./decisions { Decided }
import ./events { has_succeeded }
import ./incident { Incident }
import ./repairs { Repair, after_running, repair_list }
import ./subscription { Field, correction }
import ./verdicts { Outcome, closing_list, results_of }

// It changes only values that the steps above leave wrong, and only to the proper order's.
spec fn only_mends(incident: Incident, steps: [Repair], closing: Closing) -> Bool {
  before = after_running(incident, steps, closing.account)
  after = before.after(correction(closing.patch))
  proper = incident.histories[closing.account].proper
  every field: Field {
    if writes(closing.patch, field) {
      not before.agrees_on(field, proper) and after.agrees_on(field, proper)
    } else {
      after.agrees_on(field, before)
    }
  }
}

// It revives nobody who didn't come back, whether the list is run from the top or it's run alone.
spec fn needs_comeback(incident: Incident, steps: [Repair], closing: Closing) -> Bool {
  history = incident.histories[closing.account]
  came_back(history.events)
    or not after_running(incident, steps, closing.account).is_revived_by(correction(closing.patch))
      and not history.present.is_revived_by(correction(closing.patch))
}

spec fn has_new_id(incident: Incident, steps: [Repair], closing: Closing) -> Bool {
  not incident.ids.has(closing.id)
    and not has_succeeded(incident.log, closing.id)
    and every step in steps { step.id != closing.id }
}

pub proof fn closings_do_no_harm(incident: Incident, decided: Decided) {
  claim if repair_list(incident, decided.choices) returns steps {
    if closing_list(results_of(incident, decided)) returns closings {
      every closing in closings {
        incident.histories.has(closing.account)
          and only_mends(incident, steps, closing)
          and needs_comeback(incident, steps, closing)
          and has_new_id(incident, steps, closing)
      }
    }
  }
}

// An account has one at most, and no two share an id.
pub proof fn closings_are_distinct(incident: Incident, decided: Decided) {
  claim if closing_list(results_of(incident, decided)) returns closings {
    every later in 0..closings.size {
      every earlier in 0..later {
        closings[earlier].account != closings[later].account
          and closings[earlier].id != closings[later].id
      }
    }
  }

  if results_of(incident, decided) returns results {
    each_closes_its_own(results)
    if closing_list(results) returns closings {
      permutation_distinct(
        closings,
        results.filter_map(outcome => outcome.closing),
        it => it.account,
      )
    }
  }
}

proof fn each_closes_its_own(results: [Outcome]) {
  require results.all_distinct(outcome => outcome.account)
  claim results.filter_map(outcome => outcome.closing).all_distinct(it => it.account)

  if results.size > 0 { each_closes_its_own(results[..results.size - 1]) }
}

// Each verdict goes by what the whole list leaves.
pub proof fn verdicts_follow_list(incident: Incident, decided: Decided) {
  claim if repair_list(incident, decided.choices) returns steps {
    if results_of(incident, decided) returns results {
      if closing_list(results) returns closings {
        every outcome in results {
          before = after_running(incident, steps, outcome.account)
          (closings.any(it => it.account == outcome.account) or outcome.final == before)
            and every closing in closings {
              closing.account != outcome.account
                or outcome.final == before.after(correction(closing.patch))
            }
        }
      }
    }
  }

  if results_of(incident, decided) returns results {
    prove results.all_distinct(outcome => outcome.account)
    if closing_list(results) returns closings {
      prove every closing in closings {
        any outcome in results { outcome.closing == closing }
      }

      prove every outcome in results {
        every closing in closings {
          closing.account != outcome.account or outcome.closing == closing
        }
      }
    }
  }
}
