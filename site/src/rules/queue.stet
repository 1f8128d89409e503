// Goes through the failures in order, so that each is seen after the repairs that precede it.
import ./advice { Advice, Choice, advise, revives, state_after }
import ./incident { Failure, Incident }
import ./repairs { Decisions, foresee }
import ./events { Event }
import ./subscription { Field, Patch, Subscription }

pub type Entry {
  pub readonly failure: Failure,
  // What the account holds when this failure's turn comes.
  pub readonly before: Subscription,
  pub readonly advice: Advice,
  pub readonly choice: Choice?,
}
  claim @advice == advise(@failure, @before)

pub fn Entry.id(self) -> Str { @failure.event.id }

pub fn Entry.revives(self, choice: Choice) -> Bool { revives(@failure, @before, choice) }

// The correction that has been chosen, or else the one that would make up for the failure.
pub fn Entry.correction(self) -> Patch {
  if @choice is some(:correct(patch)) { patch } else { @advice.missing }
}

// An undecided failure is left out of the accounts, unless `takes_advice` decides it.
pub fn entries(
  incident: Incident,
  decisions: Decisions,
  takes_advice: Bool = false,
) -> List<Entry> {
  claim result.map(entry => entry.failure) == incident.failures
  claim every entry in result {
    entry.choice
      == if takes_advice and not decisions.has(entry.id()) {
        some(entry.advice.choice)
      } else {
        decisions.get(entry.id())
      }
  }

  var states = Map<Text, Subscription>(), found = List<Entry>()
  for failure in incident.failures {
    before = states.get(failure.event.account) else failure.present
    advice = advise(failure, before)
    var choice: Choice? = decisions.get(failure.event.id)
    if takes_advice and choice is none { choice = advice.choice }
    after = state_after(failure, before, choice else :drop)
    found.push(Entry { failure, before, advice, choice })
    states[failure.event.account] = after
  }

  found
}

// These decisions, with the advice taken for every failure that has none.
pub fn with_advice(incident: Incident, decisions: Decisions) -> Decisions {
  var all = Decisions()
  for entry in entries(incident, decisions, takes_advice: true) {
    if entry.choice is some(choice) { all[entry.id()] = choice }
  }

  all
}

// The values that this choice leaves wrong, but that the advice for the account's undecided
// failures would go on to mend.
pub fn left_to_others(
  incident: Incident,
  take decisions: Decisions,
  event: Event,
  choice: Choice,
) -> List<Field> {
  decisions[event.id] = choice
  if not incident.failures.any(
    it => it.event.account == event.account and not decisions.has(it.event.id)
  ) {
    return []
  }

  eventually = foresee(incident, with_advice(incident, decisions), event, choice)
  for_now = foresee(incident, decisions, event, choice)
  for_now.final.differences(for_now.proper)
    .filter(field => eventually.final.agrees_on(field, eventually.proper))
}
