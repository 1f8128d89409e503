// What's proved of the repair list about revivals: no advised step revives a subscription that was
// canceled later, and the queue warns of each step that does.
import ./advice { keeps_canceled }
import ./decisions { Choices }
import ./events { have_distinct_ids }
import ./incident { Incident }
import ./queue { Entry, are_in_turn, entries }
import ./queue_promises { are_as_shown, list_follows_queue }
import ./repairs { Repair, repair_list, would_revive }

// A step that's the advised one for its failure revives nothing that was canceled later, whether
// the list is run from the top or that step is run alone.
pub proof fn advised_steps_never_revive(incident: Incident, choices: Choices) {
  claim if entries(incident, choices) returns queue {
    if repair_list(incident, choices) returns steps {
      every position, step in steps {
        every entry in queue {
          if entry.failure.event.id == step.event.id and entry.choice == entry.advice.choice {
            is_harmless(incident, steps[..position], step)
          }
        }
      }
    }
  }

  if entries(incident, choices) returns queue {
    if repair_list(incident, choices) returns steps {
      list_follows_queue(incident, choices, queue, steps)
      warnings_hold_on_list(incident, queue, steps)
    }
  }
}

// The queue warns of a choice just when its step is marked on the list. `revives` gives the
// warning, and claims to be the opposite of `keeps_canceled`.
pub proof fn queue_warns_of_marked_steps(incident: Incident, choices: Choices) {
  claim if entries(incident, choices) returns queue {
    if repair_list(incident, choices) returns steps { are_warnings_true(incident, queue, steps) }
  }

  if entries(incident, choices) returns queue {
    if repair_list(incident, choices) returns steps {
      list_follows_queue(incident, choices, queue, steps)
      warnings_hold_on_list(incident, queue, steps)
    }
  }
}

spec fn is_harmless(incident: Incident, earlier: [Repair], step: Repair) -> Bool {
  not would_revive(incident, earlier, step) and not would_revive(incident, [], step)
}

spec fn are_warnings_true(incident: Incident, queue: [Entry], steps: [Repair]) -> Bool {
  every position, step in steps {
    every entry in queue {
      if entry.failure.event.id == step.event.id {
        keeps_canceled(entry.failure, entry.before, entry.choice else :drop)
          == is_harmless(incident, steps[..position], step)
      }
    }
  }
}

proof fn warnings_hold_on_list(incident: Incident, queue: [Entry], steps: [Repair]) {
  require queue.map(entry => entry.failure) == incident.failures
  require are_as_shown(incident, queue, steps)
  claim are_warnings_true(incident, queue, steps)

  prove have_distinct_ids(incident.failures.map(failure => failure.event))
}

// The lemma behind `with_advice`'s claim. `all` has her choices, and besides them only advice.
pub proof fn added_steps_never_revive(
  incident: Incident,
  hers: Choices,
  all: Choices,
  queue: [Entry],
) {
  require queue.map(entry => entry.failure) == incident.failures and are_in_turn(queue)
  require every entry in queue {
    entry.choice == all.get(entry.failure.event.id)
      and (hers.has(entry.failure.event.id)
        or entry.choice is none
        or entry.choice == entry.advice.choice)
  }

  claim if repair_list(incident, all) returns steps {
    every position, step in steps {
      if not hers.has(step.event.id) {
        not would_revive(incident, steps[..position], step) and not would_revive(incident, [], step)
      }
    }
  }

  if repair_list(incident, all) returns steps { list_follows_queue(incident, all, queue, steps) }
}
