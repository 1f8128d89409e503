// What's proved of the newer log's queue and list, once she has kept her decisions.
import ./advice { Choice }
import ./closing { can_close }
import ./events { has_succeeded }
import ./incident { Incident }
import ./keeping { can_keep_choice, carry_over }
import ./queue { entries }
import ./repairs { Decided, repair_list }
import ./subscription { Field }

// Nothing that's counted as kept is idle. Each choice stands in the queue, and each replay and
// substitute is on the list.
pub proof fn kept_choices_stand(earlier: Incident, decided: Decided, newer: Incident) {
  claim if carry_over(earlier, decided, newer) returns carryover {
    if entries(newer, carryover.kept.failures) returns queue {
      every id, choice in carryover.kept.failures {
        any entry in queue { entry.id() == id and entry.choice == choice }
      }
    }
  }

  claim if carry_over(earlier, decided, newer) returns carryover {
    if repair_list(newer, carryover.kept.failures) returns steps {
      every id, choice in carryover.kept.failures {
        choice is :drop or any step in steps { step.event.id == id }
      }
    }
  }

  if carry_over(earlier, decided, newer) returns carryover {
    prove every id, choice in carryover.kept.failures {
      any failure in newer.failures {
        failure.event.id == id and (choice is not :replay or failure.event.successes == 0)
      }
    } by {
      is_in_queue(earlier, newer, id, choice)
    }
  }
}

proof fn is_in_queue(earlier: Incident, newer: Incident, id: Str, choice: Choice) {
  require can_keep_choice(earlier, newer, id, choice)
  claim any failure in newer.failures {
    failure.event.id == id and (choice is not :replay or failure.event.successes == 0)
  }
}

// So is each closing correction.
pub proof fn kept_closings_stand(earlier: Incident, decided: Decided, newer: Incident) {
  claim if carry_over(earlier, decided, newer) returns carryover {
    if carryover.kept.results(newer) returns results {
      every account, _ in carryover.kept.closings {
        any outcome in results { outcome.account == account and outcome.closing is not none }
      }
    }
  }

  if carry_over(earlier, decided, newer) returns carryover {
    kept = carryover.kept
    if (Decided { failures: kept.failures }).results(newer) returns unclosed {
      if kept.results(newer) returns results {
        prove every one in unclosed {
          any other in results {
            other.account == one.account and other.unclosed == one.unclosed
          }
        }

        prove every account, wanted in kept.closings {
          any outcome in results {
            outcome.account == account
              and wanted.any(field => can_close(newer.histories[account], outcome.unclosed, field))
          }
        }

        prove every outcome in results {
          every field: Field {
            if kept.closings.get(outcome.account) is some(wanted)
                and wanted.has(field)
                and can_close(newer.histories[outcome.account], outcome.unclosed, field) {
              outcome.closing is not none
            }
          }
        }
      }
    }
  }
}

// If the newer log shows that a step of the earlier list has run, the new list has no step for that
// failure, under any id.
pub proof fn no_step_runs_twice(earlier: Incident, decided: Decided, newer: Incident) {
  claim if carry_over(earlier, decided, newer) returns carryover {
    if repair_list(earlier, decided.failures) returns old_steps {
      if repair_list(newer, carryover.kept.failures) returns steps {
        every sent in old_steps {
          if has_succeeded(newer.log, sent.id) {
            every step in steps { step.event.id != sent.event.id }
          }
        }
      }
    }
  }
}

// Nor has it one for an event that has gone through meanwhile, whose change would count twice.
pub proof fn no_step_follows_a_new_success(earlier: Incident, decided: Decided, newer: Incident) {
  claim if carry_over(earlier, decided, newer) returns carryover {
    if repair_list(newer, carryover.kept.failures) returns steps {
      every step in steps {
        has_succeeded(earlier.log, step.event.id) or not has_succeeded(newer.log, step.event.id)
      }
    }
  }
}
