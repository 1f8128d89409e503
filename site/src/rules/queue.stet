// Goes through the failures in order, so that each is seen after the repairs that precede it.
import ./advice {
  Advice, Choice, advise, change_for, keeps_canceled, makes_up_for, revives, state_after,
}
import ./decisions { Choices }
import ./events { have_distinct_ids }
import ./incident { Failure, Incident }
import ./mending_promises { advised_list_mends, is_sure_to_mend }
import ./renewals { DoubtfulRenewal, is_renewed_after_canceling }
import ./repairs { after_running, repair_list, would_revive }
import ./revival_promises { added_steps_never_revive }
import ./subscription { Change, Field, Patch, Subscription, applied }

pub type Entry {
  pub readonly failure: Failure,
  // What the account holds when this failure's turn comes.
  pub readonly before: Subscription,
  // What it will hold then, if the advice is taken for the undecided failures above.
  pub readonly expected: Subscription,
  pub readonly advice: Advice,
  pub readonly choice: Choice?,
  pub readonly after: Subscription,
}
  claim @advice == advise(@failure, @expected)
  claim keeps_canceled(@failure, @before, @advice.choice)
  claim if @choice == @advice.choice and @expected == @before {
    if @failure.event.successes > 0 {
      @after == @before
    } else {
      makes_up_for(@failure, @before, @after)
    }
  }

pub fn Entry.id(self) -> Str { @failure.event.id }

pub fn Entry.choice_or_advice(self) -> Choice { @choice else @advice.choice }

pub fn Entry.is_against_advice(self) -> Bool { @choice_or_advice() != @advice.choice }

// Whether it's undecided, and "Take all the advice" would leave it so.
pub fn Entry.is_skipped_by_take_all(self) -> Bool {
  @choice is none and @failure.doubtful_renewal is not none
}

// Whether the advice would be different if the undecided failures above were dropped.
pub fn Entry.counts_on_earlier_advice(self) -> Bool { @advice != advise(@failure, @before) }

pub fn Entry.revives(self, choice: Choice) -> Bool { revives(@failure, @before, choice) }

// Whether to ask her first. She has already been asked about the choice that stands.
pub fn Entry.needs_asking(self, choice: Choice) -> Bool {
  claim result == not (keeps_canceled(@failure, @before, choice) or @choice == choice)

  @revives(choice) and @choice != choice
}

// The correction that has been chosen, or else the one that would make up for the failure.
pub fn Entry.correction(self) -> Patch {
  if @choice is some(:correct(patch)) { patch } else { @advice.missing }
}

// What these entries' choices send to one account, in order.
pub spec fn changes_for(queue: [Entry], account: Str) -> [Change] {
  last = queue.last() else return []
  earlier = changes_for(queue[..queue.size - 1], account)
  if last.failure.event.account != account { return earlier }
  change = change_for(last.failure, last.choice else :drop) else return earlier
  earlier + [change]
}

// Each failure is shown its account's present state, followed by what was chosen above it.
pub spec fn are_in_turn(queue: [Entry]) -> Bool {
  every turn, entry in queue {
    (present, account) = (entry.failure.present, entry.failure.event.account)
    entry.before == applied(present, changes_for(queue[..turn], account))
      and entry.after == applied(present, changes_for(queue[..turn + 1], account))
  }
}

// What an account holds after these entries, if each that's undecided takes its advice.
pub spec fn expected_after(queue: [Entry], account: Str, present: Subscription) -> Subscription {
  last = queue.last() else return present
  earlier = expected_after(queue[..queue.size - 1], account, present)
  if last.failure.event.account != account { return earlier }
  state_after(last.failure, earlier, last.choice_or_advice())
}

pub spec fn are_advised_in_turn(queue: [Entry]) -> Bool {
  every turn, entry in queue {
    entry.expected
      == expected_after(queue[..turn], entry.failure.event.account, entry.failure.present)
  }
}

// Whose undecided failures are given their advice.
pub type Sweep =
  // The queue itself, which shows only what she has decided.
  | no_account
  // "Take all the advice", which skips an account that was renewed after canceling.
  | undoubted_accounts
  // She can still take such an account's advice one failure at a time. No button does that for her,
  // but the hourglass shows where it would lead, and the tests of the advice cover it.
  | every_account

table reaches(sweep: Sweep, renewal: DoubtfulRenewal?) -> Bool {
  :every_account      | _    => true
  :undoubted_accounts | none => true
  _                   | _    => false
}

// An undecided failure is left out of the accounts, unless the sweep decides it. The advice below
// it counts on its advice either way, so that she can take them in any order.
pub fn entries(incident: Incident, choices: Choices, sweep: Sweep = :no_account) -> List<Entry> {
  claim result.map(entry => entry.failure) == incident.failures
  claim are_in_turn(result) and are_advised_in_turn(result)
  claim every entry in result {
    if reaches(sweep, entry.failure.doubtful_renewal) { entry.expected == entry.before }
  }

  claim every entry in result {
    entry.choice
      == if reaches(sweep, entry.failure.doubtful_renewal) and not choices.has(entry.id()) {
        some(entry.advice.choice)
      } else {
        choices.get(entry.id())
      }
  }

  var states = Map<Text, Subscription>(), expectations = Map<Text, Subscription>()
  var found = List<Entry>()
  for done, failure in incident.failures {
    invariant found.map(entry => entry.failure) == incident.failures[..done]
    invariant are_in_turn(found) and are_advised_in_turn(found)
    invariant every account, history in incident.histories {
      if reaches(sweep, history.doubtful_renewal) {
        expectations.get(account) == states.get(account)
      }
    }

    invariant every account, history in incident.histories {
      (states.get(account) else history.present)
        == applied(history.present, changes_for(found, account))
    }

    invariant every account, history in incident.histories {
      (expectations.get(account) else history.present)
        == expected_after(found, account, history.present)
    }

    // The advice that's counted on never hides a cancellation that a step could still undo.
    invariant every turn, it in incident.failures {
      if turn >= done
          and it.later_cancellation is not none
          and (states.get(it.event.account) else it.present).is_canceled() {
        (expectations.get(it.event.account) else it.present).is_canceled()
      }
    }

    before = states.get(failure.event.account) else failure.present
    expected = expectations.get(failure.event.account) else failure.present
    advice = advise(failure, expected)
    var choice: Choice? = choices.get(failure.event.id)
    if choice is none and reaches(sweep, failure.doubtful_renewal) { choice = advice.choice }
    after = state_after(failure, before, choice else :drop)
    spec above = found
    found.push(Entry { failure, before, expected, advice, choice, after })
    prove before == applied(failure.present, changes_for(above, failure.event.account))
    prove after == applied(failure.present, changes_for(found, failure.event.account))
    prove are_in_turn(found)

    // Without these steps, the invariants about the advice take a long search.
    prove every turn, it in incident.failures {
      if turn > done
          and it.event.account == failure.event.account
          and it.later_cancellation is not none {
        failure.later_cancellation is not none
      }
    }

    prove expected == expected_after(above, failure.event.account, failure.present)
    prove are_advised_in_turn(found)
    states[failure.event.account] = after
    expectations[failure.event.account] = state_after(failure, expected, choice else advice.choice)
  }

  found
}

// What "Take all the advice" does, and what its preview shows.
pub fn after_taking_all(incident: Incident, choices: Choices) -> Choices {
  // This ties the button to all that's proved below about reviving and mending.
  claim result == with_advice(incident, choices, :undoubted_accounts)

  // It decides nothing for an account that was renewed after canceling, and all for any other.
  claim every failure in incident.failures {
    id = failure.event.id
    history = incident.histories[failure.event.account]
    if is_renewed_after_canceling(history.events, history.successes) {
      result.get(id) == choices.get(id)
    } else {
      result.has(id)
    }
  }

  with_advice(incident, choices, :undoubted_accounts)
}

// These choices, with the advice taken for every failure that has none and that the sweep
// reaches.
pub fn with_advice(incident: Incident, choices: Choices, sweep: Sweep) -> Choices {
  // What she had decided stands, and just those other failures get a choice.
  claim every failure in incident.failures {
    id = failure.event.id
    if reaches(sweep, failure.doubtful_renewal) and not choices.has(id) {
      result.has(id)
    } else {
      result.get(id) == choices.get(id)
    }
  }

  // Whatever she had decided, no step that this adds revives a later cancellation.
  claim if repair_list(incident, result) returns steps {
    every position, step in steps {
      if not choices.has(step.event.id) {
        not would_revive(incident, steps[..position], step) and not would_revive(incident, [], step)
      }
    }
  }

  // For an account that it reaches, and about which she had decided nothing, the list mends all
  // that's sure to be.
  claim if repair_list(incident, result) returns steps {
    every account, history in incident.histories {
      every field: Field {
        if reaches(sweep, history.doubtful_renewal)
            and is_sure_to_mend(history, field)
            and not history.events.any(it => choices.has(it.id)) {
          after_running(incident, steps, account).agrees_on(field, history.proper)
        }
      }
    }
  }

  queue = entries(incident, choices, sweep)
  all = choices_of(queue)
  proof added_steps_never_revive(incident, choices, all, queue)
  prove every account, history in incident.histories {
    every field: Field {
      if reaches(sweep, history.doubtful_renewal)
          and is_sure_to_mend(history, field)
          and not history.events.any(it => choices.has(it.id)) {
        if repair_list(incident, all) returns steps {
          after_running(incident, steps, account).agrees_on(field, history.proper)
        }
      }
    }
  } by {
    advised_list_mends(incident, all, queue, account, field)
  }

  all
}

fn choices_of(queue: [Entry]) -> Choices {
  proved require have_distinct_ids(queue.map(entry => entry.failure.event))
  claim every entry in queue { result.get(entry.failure.event.id) == entry.choice }

  var all = Choices()
  for done, entry in queue {
    invariant every turn, it in queue {
      all.get(it.failure.event.id) == if turn < done { it.choice } else { none }
    }

    if entry.choice is some(choice) { all[entry.id()] = choice }
  }

  all
}
