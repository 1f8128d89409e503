// What she has decided about a log, and the ways in which that changes.
import json { Json }
import ./advice { Choice }
import ./closing { Closings }
import ./events { Event }
import ./subscription { Field }

// What has been chosen for each failure, by its event's id.
pub type Choices = Map<Text, Choice>

// All that she has decided about a log. Undo goes back over it as one.
pub data Decided { choices: Choices = Map(), closings: Closings = Map() }

pub Decided is Json { choices as "decisions" }

pub fn Decided.count(self) -> Int { @choices.size + @closings.size }

// Any one of her decisions.
pub type Decision = choice(id: Text, choice: Choice) | closing(account: Text, wanted: List<Field>)

pub spec fn is_among(decided: Decided, decision: Decision) -> Bool {
  match decision {
    :choice(id, choice) => decided.choices.get(id) == choice
    :closing(account, wanted) => decided.closings.get(account) == wanted
  }
}

// Makes a choice, or clears it. The page and its previews both go through this.
pub fn with_choice(take decided: Decided, event: Event, choice: Choice?) -> Decided {
  claim result.choices.get(event.id) == choice
  claim every other: Text {
    if other != event.id {
      result.choices.get(other) == (old decided).choices.get(other)
    }
  }

  // A change removes its account's closing correction, and no other.
  claim every account: Text {
    if account == event.account and (old decided).choices.get(event.id) != choice {
      not result.closings.has(account)
    } else {
      result.closings.get(account) == (old decided).closings.get(account)
    }
  }

  if decided.choices.get(event.id) == choice { return decided }
  _ = decided.closings.swap_remove(event.account)
  if choice is some(made) {
    decided.choices[event.id] = made
  } else {
    _ = decided.choices.swap_remove(event.id)
  }

  decided
}

// Adds a closing correction. The page and its preview both go through this.
pub fn with_closing(take decided: Decided, account: Str, wanted: [Field]) -> Decided {
  decided.closings[account] = wanted
  decided
}
