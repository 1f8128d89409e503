// What's proved of the newer log's queue and list, once she has kept her decisions.
import ./advice { Choice }
import ./closing { can_close }
import ./decisions { Decided, Decision, is_among }
import ./events { has_succeeded }
import ./incident { Incident }
import ./keeping { carry_over }
import ./losses { can_keep_choice }
import ./pool { Pool, log_behind }
import ./queue { entries }
import ./repairs { repair_list }
import ./subscription { Field }
import ./verdicts { Outcome, results_of }

// Nothing that's counted as kept is idle. Each choice stands in the queue, and each replay and
// substitute is on the list.
pub proof fn kept_choices_stand(pool: Pool, newer: Incident) {
  claim if carry_over(pool, newer) returns carryover {
    if entries(newer, carryover.kept.choices) returns queue {
      every id, choice in carryover.kept.choices {
        any entry in queue { entry.id() == id and entry.choice == choice }
      }
    }
  }

  claim if carry_over(pool, newer) returns carryover {
    if repair_list(newer, carryover.kept.choices) returns steps {
      every id, choice in carryover.kept.choices {
        choice is :drop or any step in steps { step.event.id == id }
      }
    }
  }

  if carry_over(pool, newer) returns carryover {
    prove every id, choice in carryover.kept.choices {
      any failure in newer.failures {
        failure.event.id == id and (choice is not :replay or failure.event.successes == 0)
      }
    } by {
      is_in_queue(log_behind(pool, id), newer, id, choice)
    }
  }
}

proof fn is_in_queue(earlier: Incident, newer: Incident, id: Str, choice: Choice) {
  require can_keep_choice(earlier, newer, id, choice)
  claim any failure in newer.failures {
    failure.event.id == id and (choice is not :replay or failure.event.successes == 0)
  }
}

// So is each closing correction.
pub proof fn kept_closings_stand(pool: Pool, newer: Incident) {
  claim if carry_over(pool, newer) returns carryover {
    if results_of(newer, carryover.kept) returns results {
      every account, _ in carryover.kept.closings {
        any outcome in results { outcome.account == account and outcome.closing is not none }
      }
    }
  }

  if carry_over(pool, newer) returns carryover {
    kept = carryover.kept
    if results_of(newer, Decided { choices: kept.choices }) returns unclosed {
      if results_of(newer, kept) returns results {
        closable_ones_stand(newer, kept, unclosed, results)
      }
    }
  }
}

proof fn closable_ones_stand(
  newer: Incident,
  kept: Decided,
  unclosed: [Outcome],
  results: [Outcome],
) {
  require results_of(newer, Decided { choices: kept.choices }) == unclosed
  require results_of(newer, kept) == results
  require every account, wanted in kept.closings {
    any outcome in unclosed {
      outcome.account == account
        and wanted.any(
          field => can_close(newer.histories[outcome.account], outcome.unclosed, field)
        )
    }
  }

  claim every account, _ in kept.closings {
    any outcome in results { outcome.account == account and outcome.closing is not none }
  }

  prove every one in unclosed {
    any other in results {
      other.account == one.account and other.unclosed == one.unclosed
    }
  }

  prove every outcome in results {
    every field: Field {
      if kept.closings.get(outcome.account) is some(wanted)
          and wanted.has(field)
          and can_close(newer.histories[outcome.account], outcome.unclosed, field) {
        outcome.closing is not none
      }
    }
  }
}

// If the newer log shows that a step of this tab's list has run, the new list has no step for that
// failure, under any id.
pub proof fn no_step_runs_twice(pool: Pool, newer: Incident) {
  claim if carry_over(pool, newer) returns carryover {
    if repair_list(pool.own.incident, pool.own.decided.choices) returns old_steps {
      if repair_list(newer, carryover.kept.choices) returns steps {
        every sent in old_steps {
          if has_succeeded(newer.log, sent.id) {
            every step in steps { step.event.id != sent.event.id }
          }
        }
      }
    }
  }
}

// Nor has it one for an event that has gone through meanwhile, whose change would count twice.
pub proof fn no_step_follows_a_new_success(pool: Pool, newer: Incident) {
  claim if carry_over(pool, newer) returns carryover {
    if repair_list(newer, carryover.kept.choices) returns steps {
      every step in steps {
        has_succeeded(log_behind(pool, step.event.id).log, step.event.id)
          or not has_succeeded(newer.log, step.event.id)
      }
    }
  }
}

// No decision of either tab goes without a word. It's kept as it was made, or it's named as lost.
pub proof fn none_is_lost_unsaid(pool: Pool, newer: Incident) {
  claim if carry_over(pool, newer) returns carryover {
    every tab in [pool.own, pool.other] {
      every decision: Decision {
        if is_among(tab.decided, decision) {
          is_among(carryover.kept, decision) or carryover.lost.any(it => it.decision == decision)
        }
      }
    }
  }
}
