// Where an account would stand if she made a decision, so that she sees the result first.
import ./advice { Choice }
import ./decisions { Choices, Decided, with_choice, with_closing }
import ./events { Event }
import ./incident { Incident }
import ./queue { with_advice }
import ./subscription { Field }
import ./verdicts { Outcome, outcome_of, results_of }

// Where a failure's account would stand with this choice, and the other decisions as they are.
pub fn foresee(incident: Incident, take decided: Decided, event: Event, choice: Choice) -> Outcome {
  // It's the very outcome that the account has once the choice is made.
  claim result.account == event.account
  claim if results_of(incident, with_choice(old decided, event, choice)) returns all {
    all.has(result)
  }

  outcome_of(incident, with_choice(decided, event, choice), event.account)
}

// Where an account would stand with a closing correction for these values.
pub fn foresee_closing(
  incident: Incident,
  take decided: Decided,
  account: Str,
  wanted: [Field],
) -> Outcome {
  claim result.account == account
  claim if results_of(incident, with_closing(old decided, account, wanted)) returns all {
    all.has(result)
  }

  outcome_of(incident, with_closing(decided, account, wanted), account)
}

// The values that this choice leaves wrong, but that the advice for the account's undecided
// failures would go on to mend. The queue marks them with an hourglass.
pub fn awaited_fields(
  incident: Incident,
  take choices: Choices,
  event: Event,
  choice: Choice,
) -> List<Field> {
  choices[event.id] = choice
  if not incident.failures.any(
    it => it.event.account == event.account and not choices.has(it.event.id)
  ) {
    return []
  }

  eventually = foresee(
    incident,
    Decided { choices: with_advice(incident, choices, :every_account) },
    event,
    choice,
  )
  for_now = foresee(incident, Decided { choices }, event, choice)
  for_now.final.differences(for_now.proper)
    .filter(field => eventually.final.agrees_on(field, eventually.proper))
}
