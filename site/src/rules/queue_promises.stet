// What's proved about relying on the queue: the repair list runs just as the queue showed, and
// taking some of the advice changes none of the rest.
import ./advice { change_for }
import ./decisions { Choices }
import ./incident { Incident }
import ./queue { Entry, are_advised_in_turn, are_in_turn, changes_for, entries, expected_after }
import ./repairs { Repair, Sending, after_running, repair_list, sendings }
import ./subscription { Subscription }

// Each step of the list finds its account in just the state that the queue showed for its failure.
pub proof fn steps_find_what_was_shown(incident: Incident, choices: Choices) {
  claim if entries(incident, choices) returns queue {
    if repair_list(incident, choices) returns steps { are_as_shown(incident, queue, steps) }
  }

  if entries(incident, choices) returns queue {
    if repair_list(incident, choices) returns steps {
      list_follows_queue(incident, choices, queue, steps)
    }
  }
}

pub spec fn are_as_shown(incident: Incident, queue: [Entry], steps: [Repair]) -> Bool {
  every position, step in steps {
    any entry in queue {
      entry.failure.event == step.event
        and change_for(entry.failure, entry.choice else :drop) == step.change
        and entry.before == after_running(incident, steps[..position], step.event.account)
    }
  }
}

pub proof fn list_follows_queue(
  incident: Incident,
  choices: Choices,
  queue: [Entry],
  steps: [Repair],
) {
  require are_in_turn(queue)
  require every entry in queue {
    entry.choice == choices.get(entry.failure.event.id)
      and incident.histories.has(entry.failure.event.account)
      and entry.failure.present == incident.histories[entry.failure.event.account].present
  }

  require steps.map(step => Sending { event: step.event, change: step.change })
    == sendings(queue.map(entry => entry.failure), choices)
  claim are_as_shown(incident, queue, steps)
  claim every account, _ in incident.histories {
    steps.filter(step => step.event.account == account).map(step => step.change)
      == changes_for(queue, account)
  }

  if queue.last() is some(last) {
    is_sent = change_for(last.failure, last.choice else :drop) is not none
    list_follows_queue(
      incident,
      choices,
      queue[..queue.size - 1],
      if is_sent { steps[..steps.size - 1] } else { steps },
    )
  }
}

// Taking the advice for some failures changes the advice for none, so she can take it in any order.
pub proof fn advice_stands(incident: Incident, earlier: Choices, later: Choices) {
  claim if entries(incident, earlier) returns shown {
    if entries(incident, later) returns next {
      if has_only_taken_advice(shown, next) {
        every turn, entry in shown { next[turn].advice == entry.advice }
      }
    }
  }

  if entries(incident, earlier) returns shown {
    if entries(incident, later) returns next {
      if has_only_taken_advice(shown, next) { expectations_agree(shown, next) }
    }
  }
}

spec fn has_only_taken_advice(shown: [Entry], next: [Entry]) -> Bool {
  shown.size == next.size and every turn, entry in shown {
    next[turn].choice == entry.choice or next[turn].choice == entry.choice_or_advice()
  }
}

proof fn expectations_agree(shown: [Entry], next: [Entry]) {
  require has_only_taken_advice(shown, next)
  require every turn, entry in shown { next[turn].failure == entry.failure }
  require are_advised_in_turn(shown) and are_advised_in_turn(next)
  claim every turn, entry in shown { next[turn].advice == entry.advice }
  claim every account: Text {
    every present: Subscription {
      expected_after(shown, account, present) == expected_after(next, account, present)
    }
  }

  if shown.size > 0 {
    expectations_agree(shown[..shown.size - 1], next[..shown.size - 1])
  }
}
