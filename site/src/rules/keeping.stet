// Which of her decisions about one log can be carried over to another.
import ./advice { Choice }
import ./events { Event }
import ./incident { Incident }
import ./repairs { Decided, Decisions, event_corrected_by }

// Why a choice for a failure can't be kept.
pub type ChoiceLoss = gone | changed | succeeded | corrected

// Only how often it has failed or succeeded may differ.
fn is_same_event(earlier: Event, newer: Event) -> Bool {
  Event { ..earlier, failures: newer.failures, successes: newer.successes } == newer
}

// The events for which a correction has succeeded since the earlier log.
fn newly_corrected(earlier: Incident, newer: Incident) -> Set<Text> {
  known = Set.of(earlier.events.filter(event => event.successes > 0).map(event => event.id))
  Set.of(
    newer.events
      .filter(event => event.successes > 0 and not known.has(event.id))
      .filter_map(event => event_corrected_by(event.id).map(id => "{id}"))
  )
}

fn events_by_id(incident: Incident) -> Map<Text, Event> {
  Map.of(incident.events, event => (event.id, event))
}

fn choice_loss(choice: Choice, earlier: Event?, newer: Event?, is_corrected: Bool) -> ChoiceLoss? {
  event = newer else return ChoiceLoss.gone
  if not (earlier is some(it) and is_same_event(it, event)) { return ChoiceLoss.changed }
  if event.failures == 0 or choice is :replay and event.successes > 0 {
    return ChoiceLoss.succeeded
  }

  // The list would give the correction a new id, and so send it a second time.
  if choice is :correct(_) and is_corrected { ChoiceLoss.corrected } else { none }
}

// The choices that can't be kept, by their events' ids.
fn choices_lost(earlier: Incident, decisions: Decisions, newer: Incident) -> Map<Text, ChoiceLoss> {
  (before, after) = (events_by_id(earlier), events_by_id(newer))
  corrected = newly_corrected(earlier, newer)
  var lost = Map<Text, ChoiceLoss>()
  for id, choice in decisions {
    if choice_loss(choice, before.get(id), after.get(id), corrected.has(id)) is some(loss) {
      lost[id] = loss
    }
  }

  lost
}

// What becomes of her decisions. The question shows this very value, and keeping them saves it.
pub data Carryover { kept: Decided, lost_choices: Map<Text, ChoiceLoss> }

pub fn carry_over(earlier: Incident, decided: Decided, newer: Incident) -> Carryover {
  lost_choices = choices_lost(earlier, decided.failures, newer)
  failures = decided.failures.filter((id, _) => not lost_choices.has(id))
  Carryover { kept: Decided { failures }, lost_choices }
}
