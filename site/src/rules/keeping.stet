// Which of her decisions about one log can be carried over to another.
import ./advice { Choice }
import ./closing { Closings }
import ./events { Event }
import ./incident { Incident }
import ./offers { offers_in }
import ./queue { Entry, entries }
import ./repairs { Decided, Decisions, Outcome, event_corrected_by }

// Why a choice for a failure can't be kept.
pub type ChoiceLoss = gone | changed | succeeded | corrected

// Why a closing correction can't be.
pub type ClosingLoss = gone | undecided | matches | nothing_to_set

// Only how often it has failed or succeeded may differ.
fn is_same_event(earlier: Event, newer: Event) -> Bool {
  Event { ..earlier, failures: newer.failures, successes: newer.successes } == newer
}

// The events for which a correction has succeeded since the earlier log.
fn newly_corrected(earlier: Incident, newer: Incident) -> Set<Text> {
  known = Set.of(earlier.events.filter(event => event.successes > 0).map(event => event.id))
  Set.of(
    newer.events
      .filter(event => event.successes > 0 and not known.has(event.id))
      .filter_map(event => event_corrected_by(event.id).map(id => "{id}"))
  )
}

fn events_by_id(incident: Incident) -> Map<Text, Event> {
  Map.of(incident.events, event => (event.id, event))
}

fn choice_loss(choice: Choice, earlier: Event?, newer: Event?, is_corrected: Bool) -> ChoiceLoss? {
  event = newer else return ChoiceLoss.gone
  if not (earlier is some(it) and is_same_event(it, event)) { return ChoiceLoss.changed }
  if event.failures == 0 or choice is :replay and event.successes > 0 {
    return ChoiceLoss.succeeded
  }

  // The list would give the correction a new id, and so send it a second time.
  if choice is :correct(_) and is_corrected { ChoiceLoss.corrected } else { none }
}

// The choices that can't be kept, by their events' ids.
fn choices_lost(earlier: Incident, decisions: Decisions, newer: Incident) -> Map<Text, ChoiceLoss> {
  (before, after) = (events_by_id(earlier), events_by_id(newer))
  corrected = newly_corrected(earlier, newer)
  var lost = Map<Text, ChoiceLoss>()
  for id, choice in decisions {
    if choice_loss(choice, before.get(id), after.get(id), corrected.has(id)) is some(loss) {
      lost[id] = loss
    }
  }

  lost
}

// The closing corrections that can't be kept, by account. `queue` is the newer log's, with just
// the choices that are kept.
fn closings_lost(
  newer: Incident,
  queue: [Entry],
  results: [Outcome],
  closings: Closings,
) -> Map<Text, ClosingLoss> {
  offered = Map.of(offers_in(newer, queue, results), offer => (offer.account, offer.fields))
  undecided = Set.of(queue.filter(it => it.choice is none).map(it => it.failure.event.account))
  differing = Set.of(results.filter(it => it.verdict is :differs).map(it => it.account))
  var lost = Map<Text, ClosingLoss>()
  for account, wanted in closings {
    if offered.get(account) is some(fields) and wanted.any(field => fields.has(field)) { continue }
    lost[account] = if not newer.histories.has(account) {
      :gone
    } else if undecided.has(account) {
      :undecided
    } else if differing.has(account) {
      :nothing_to_set
    } else {
      :matches
    }
  }

  lost
}

// The failures whose choices revive a subscription that was canceled later.
fn reviving(queue: [Entry]) -> List<Text> {
  queue.filter(entry => entry.revives(entry.choice else :drop)).map(entry => entry.failure.event.id)
}

// What becomes of her decisions. The question shows this very value, and keeping them saves it.
pub data Carryover {
  kept: Decided,
  lost_choices: Map<Text, ChoiceLoss>,
  lost_closings: Map<Text, ClosingLoss>,
  // The kept choices that revive a subscription now and didn't before, so she was never asked.
  new_revivals: List<Text>,
}

pub fn Carryover.lost_count(self) -> Int { @lost_choices.size + @lost_closings.size }

pub fn carry_over(earlier: Incident, decided: Decided, newer: Incident) -> Carryover {
  lost_choices = choices_lost(earlier, decided.failures, newer)
  failures = decided.failures.filter((id, _) => not lost_choices.has(id))
  queue = entries(newer, failures)
  lost_closings = closings_lost(newer, queue, Decided { failures }.results(newer), decided.closings)
  closings = decided.closings.filter((account, _) => not lost_closings.has(account))
  known_revivals = Set.of(reviving(entries(earlier, decided.failures)))
  Carryover {
    kept: Decided { failures, closings },
    lost_choices,
    lost_closings,
    new_revivals: reviving(queue).filter(id => not known_revivals.has(id)),
  }
}
