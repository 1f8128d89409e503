// What's proved of the repair list that she runs. Each rule here ties several functions together.
import ./advice { change_for, keeps_canceled }
import ./decisions { Choices }
import ./events { have_distinct_ids }
import ./incident { Incident }
import ./mending { all_the_advice_mends, is_sure_to_mend, takes_all_advice }
import ./queue {
  Entry, are_advised_in_turn, are_in_turn, changes_for, entries, expected_after, with_advice,
}
import ./repairs { Repair, Sending, after_running, repair_list, sendings, would_revive }
import ./subscription { Field, Subscription }

// Each step of the list finds its account in just the state that the queue showed for its failure.
pub proof fn steps_find_what_was_shown(incident: Incident, choices: Choices) {
  claim if entries(incident, choices) returns queue {
    if repair_list(incident, choices) returns steps { are_as_shown(incident, queue, steps) }
  }

  if entries(incident, choices) returns queue {
    if repair_list(incident, choices) returns steps {
      list_follows_queue(incident, choices, queue, steps)
    }
  }
}

spec fn are_as_shown(incident: Incident, queue: [Entry], steps: [Repair]) -> Bool {
  every position, step in steps {
    any entry in queue {
      entry.failure.event == step.event
        and change_for(entry.failure, entry.choice else :drop) == step.change
        and entry.before == after_running(incident, steps[..position], step.event.account)
    }
  }
}

proof fn list_follows_queue(incident: Incident, choices: Choices, queue: [Entry], steps: [Repair]) {
  require are_in_turn(queue)
  require every entry in queue {
    entry.choice == choices.get(entry.failure.event.id)
      and incident.histories.has(entry.failure.event.account)
      and entry.failure.present == incident.histories[entry.failure.event.account].present
  }

  require steps.map(step => Sending { event: step.event, change: step.change })
    == sendings(queue.map(entry => entry.failure), choices)
  claim are_as_shown(incident, queue, steps)
  claim every account, _ in incident.histories {
    steps.filter(step => step.event.account == account).map(step => step.change)
      == changes_for(queue, account)
  }

  if queue.last() is some(last) {
    is_sent = change_for(last.failure, last.choice else :drop) is not none
    list_follows_queue(
      incident,
      choices,
      queue[..queue.size - 1],
      if is_sent { steps[..steps.size - 1] } else { steps },
    )
  }
}

// A step that's the advised one for its failure revives nothing that was canceled later, whether
// the list is run from the top or that step is run alone.
pub proof fn advised_steps_never_revive(incident: Incident, choices: Choices) {
  claim if entries(incident, choices) returns queue {
    if repair_list(incident, choices) returns steps {
      every position, step in steps {
        every entry in queue {
          if entry.failure.event.id == step.event.id and entry.choice == entry.advice.choice {
            is_harmless(incident, steps[..position], step)
          }
        }
      }
    }
  }

  if entries(incident, choices) returns queue {
    if repair_list(incident, choices) returns steps {
      list_follows_queue(incident, choices, queue, steps)
      warnings_hold_on_list(incident, queue, steps)
    }
  }
}

// The queue warns of a choice just when its step is marked on the list. `revives` gives the
// warning, and claims to be the opposite of `keeps_canceled`.
pub proof fn queue_warns_of_marked_steps(incident: Incident, choices: Choices) {
  claim if entries(incident, choices) returns queue {
    if repair_list(incident, choices) returns steps { are_warnings_true(incident, queue, steps) }
  }

  if entries(incident, choices) returns queue {
    if repair_list(incident, choices) returns steps {
      list_follows_queue(incident, choices, queue, steps)
      warnings_hold_on_list(incident, queue, steps)
    }
  }
}

spec fn is_harmless(incident: Incident, earlier: [Repair], step: Repair) -> Bool {
  not would_revive(incident, earlier, step) and not would_revive(incident, [], step)
}

spec fn are_warnings_true(incident: Incident, queue: [Entry], steps: [Repair]) -> Bool {
  every position, step in steps {
    every entry in queue {
      if entry.failure.event.id == step.event.id {
        keeps_canceled(entry.failure, entry.before, entry.choice else :drop)
          == is_harmless(incident, steps[..position], step)
      }
    }
  }
}

proof fn warnings_hold_on_list(incident: Incident, queue: [Entry], steps: [Repair]) {
  require queue.map(entry => entry.failure) == incident.failures
  require are_as_shown(incident, queue, steps)
  claim are_warnings_true(incident, queue, steps)

  prove have_distinct_ids(incident.failures.map(failure => failure.event))
}

// The lemma behind `with_advice`'s claim. `all` has her choices, and besides them only advice.
pub proof fn added_steps_never_revive(
  incident: Incident,
  hers: Choices,
  all: Choices,
  queue: [Entry],
) {
  require queue.map(entry => entry.failure) == incident.failures and are_in_turn(queue)
  require every entry in queue {
    entry.choice == all.get(entry.failure.event.id)
      and (hers.has(entry.failure.event.id)
        or entry.choice is none
        or entry.choice == entry.advice.choice)
  }

  claim if repair_list(incident, all) returns steps {
    every position, step in steps {
      if not hers.has(step.event.id) {
        not would_revive(incident, steps[..position], step) and not would_revive(incident, [], step)
      }
    }
  }

  if repair_list(incident, all) returns steps { list_follows_queue(incident, all, queue, steps) }
}

// If she takes the advice for each of an account's failures, the list leaves every value proper
// that `is_sure_to_mend` names.
pub proof fn advised_list_mends(
  incident: Incident,
  choices: Choices,
  queue: [Entry],
  account: Str,
  field: Field,
) {
  require queue.map(entry => entry.failure) == incident.failures and are_in_turn(queue)
  require every entry in queue { entry.choice == choices.get(entry.failure.event.id) }
  require incident.histories.has(account) and takes_all_advice(queue, account)
  require is_sure_to_mend(incident.histories[account], field)
  claim if repair_list(incident, choices) returns steps {
    after_running(incident, steps, account).agrees_on(field, incident.histories[account].proper)
  }

  all_the_advice_mends(incident, queue, incident.histories[account], field)
  if repair_list(incident, choices) returns steps {
    list_follows_queue(incident, choices, queue, steps)
  }
}

// Taking the advice for some failures changes the advice for none, so she can take it in any order.
pub proof fn advice_stands(incident: Incident, earlier: Choices, later: Choices) {
  claim if entries(incident, earlier) returns shown {
    if entries(incident, later) returns next {
      if has_only_taken_advice(shown, next) {
        every turn, entry in shown { next[turn].advice == entry.advice }
      }
    }
  }

  if entries(incident, earlier) returns shown {
    if entries(incident, later) returns next {
      if has_only_taken_advice(shown, next) { expectations_agree(shown, next) }
    }
  }
}

spec fn has_only_taken_advice(shown: [Entry], next: [Entry]) -> Bool {
  shown.size == next.size and every turn, entry in shown {
    next[turn].choice == entry.choice or next[turn].choice == entry.choice_or_advice()
  }
}

proof fn expectations_agree(shown: [Entry], next: [Entry]) {
  require has_only_taken_advice(shown, next)
  require every turn, entry in shown { next[turn].failure == entry.failure }
  require are_advised_in_turn(shown) and are_advised_in_turn(next)
  claim every turn, entry in shown { next[turn].advice == entry.advice }
  claim every account: Text {
    every present: Subscription {
      expected_after(shown, account, present) == expected_after(next, account, present)
    }
  }

  if shown.size > 0 {
    expectations_agree(shown[..shown.size - 1], next[..shown.size - 1])
  }
}
