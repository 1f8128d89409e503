// Which of her decisions about one log can be carried over to another.
import ./advice { Choice }
import ./closing { Closings, can_close }
import ./correction_ids { event_corrected_by }
import ./decisions { Choices, Decided }
import ./events { Event, has_succeeded }
import ./incident { Incident }
import ./keeping_warnings { Warnings, are_due, warnings_for }
import ./offers { offers_in }
import ./pool { Pool, events_by_id, is_same_event, joined, log_behind }
import ./queue { Entry, entries }
import ./subscription { Field }
import ./verdicts { Outcome, results_of }

// Why a choice for a failure can't be kept.
pub type ChoiceLoss = gone | changed | succeeded | corrected

// Why a closing correction can't be.
pub type ClosingLoss = gone | undecided | matches | nothing_to_set

spec fn is_newly_corrected(earlier: Incident, newer: Incident, id: Str) -> Bool {
  any event in newer.events {
    event_corrected_by(event.id) == id
      and has_succeeded(newer.log, event.id)
      and not has_succeeded(earlier.log, event.id)
  }
}

// The very event is still a failure, and what the choice sends hasn't been applied meanwhile.
pub spec fn can_keep_choice(earlier: Incident, newer: Incident, id: Str, choice: Choice) -> Bool {
  has_run = match choice {
    :replay => has_succeeded(newer.log, id)
    :drop => false
    :correct(_) => is_newly_corrected(earlier, newer, id)
      or has_succeeded(newer.log, id) and not has_succeeded(earlier.log, id)
  }

  not has_run and any was in earlier.events {
    any now in newer.events {
      was.id == id
        and now.id == id
        and now.account == was.account
        and now.happened == was.happened
        and now.is_date_only == was.is_date_only
        and now.change == was.change
        and now.failures > 0
    }
  }
}

spec fn is_all_decided(queue: [Entry], account: Str) -> Bool {
  queue.all(entry => entry.failure.event.account != account or entry.choice is not none)
}

// Its account has no undecided failure, and it can set one of the values that she wants.
spec fn can_keep_closing(
  newer: Incident,
  queue: [Entry],
  outcome: Outcome,
  wanted: [Field],
) -> Bool {
  is_all_decided(queue, outcome.account)
    and wanted.any(field => can_close(newer.histories[outcome.account], outcome.unclosed, field))
}

// The events for which a correction has succeeded since the earlier log.
fn newly_corrected(earlier: Incident, newer: Incident) -> Set<Text> {
  claim every id: Text { result.has(id) == is_newly_corrected(earlier, newer, id) }

  known = Set.of(earlier.events.filter(event => event.successes > 0).map(event => event.id))
  prove every id: Text { known.has(id) == has_succeeded(earlier.log, id) }
  var corrected = Set<Text>()
  for done, event in newer.events {
    invariant every id: Text {
      corrected.has(id) == newer.events[..done].any(
        it => it.successes > 0 and not known.has(it.id) and event_corrected_by(it.id) == id
      )
    }

    if event.successes == 0 or known.has(event.id) { continue }
    if event_corrected_by(event.id) is some(id) { corrected.add(id) }
  }

  corrected
}

fn choice_loss(choice: Choice, earlier: Event?, newer: Event?, is_corrected: Bool) -> ChoiceLoss? {
  event = newer else return ChoiceLoss.gone
  was = earlier else return ChoiceLoss.changed
  if not is_same_event(was, event) { return ChoiceLoss.changed }
  has_gone_through = match choice {
    :replay => event.successes > 0
    :drop => false
    // One that she made in spite of a success was never meant to stand in for the event.
    :correct(_) => event.successes > 0 and was.successes == 0
  }

  if event.failures == 0 or has_gone_through { return ChoiceLoss.succeeded }

  // The list would give the correction a new id, and so send it a second time.
  if choice is :correct(_) and is_corrected { ChoiceLoss.corrected } else { none }
}

// The choices that can't be kept, by their events' ids.
fn choices_lost(earlier: Incident, choices: Choices, newer: Incident) -> Map<Text, ChoiceLoss> {
  claim every id: Text {
    result.has(id)
      == (choices.get(id) is some(choice) and not can_keep_choice(earlier, newer, id, choice))
  }

  (before, after) = (events_by_id(earlier), events_by_id(newer))
  corrected = newly_corrected(earlier, newer)
  var lost = Map<Text, ChoiceLoss>()
  for id, choice in choices {
    if choice_loss(choice, before.get(id), after.get(id), corrected.has(id)) is some(loss) {
      lost[id] = loss
    }
  }

  lost
}

// Each choice is weighed against the log of the tab that it comes from.
fn pooled_choices_lost(pool: Pool, newer: Incident) -> Map<Text, ChoiceLoss> {
  claim every id: Text {
    result.has(id)
      == (pool.decided.choices.get(id) is some(choice)
        and not can_keep_choice(log_behind(pool, id), newer, id, choice))
  }

  mine = pool.own.decided.choices
  theirs = pool.other.decided.choices.filter((id, _) => not mine.has(id))
  joined(
    choices_lost(pool.own.incident, mine, newer),
    choices_lost(pool.other.incident, theirs, newer),
  )
}

// The closing corrections that can't be kept, by account. `queue` is the newer log's, with just
// the choices that are kept.
fn closings_lost(
  newer: Incident,
  queue: [Entry],
  results: [Outcome],
  closings: Closings,
) -> Map<Text, ClosingLoss> {
  proved require results.map(outcome => outcome.account) == newer.histories.keys()
  proved require every outcome in results { outcome.closing is none }
  claim every account, _ in result { closings.has(account) }
  claim every account, wanted in closings {
    result.has(account)
      != results.any(it => it.account == account and can_keep_closing(newer, queue, it, wanted))
  }

  offers = offers_in(newer, queue, results)
  offered = Map.of(offers, offer => (offer.account, offer.fields))
  undecided = Set.of(queue.filter(it => it.choice is none).map(it => it.failure.event.account))
  differing = Set.of(results.filter(it => it.verdict is :differs).map(it => it.account))
  var lost = Map<Text, ClosingLoss>()
  prove results.all_distinct(outcome => outcome.account)
  prove every offer in offers { offered.has(offer.account) }
  prove every account, fields in offered {
    any offer in offers { offer.account == account and offer.fields == fields }
  }

  prove every outcome in results {
    every field: Field {
      (offered.get(outcome.account) is some(fields) and fields.has(field))
        == (is_all_decided(queue, outcome.account)
          and can_close(newer.histories[outcome.account], outcome.unclosed, field))
    }
  }

  prove every account, wanted in closings {
    (offered.get(account) is some(fields) and wanted.any(field => fields.has(field)))
      == results.any(it => it.account == account and can_keep_closing(newer, queue, it, wanted))
  }

  for account, wanted in closings {
    invariant every it: Text {
      lost.has(it)
        == (closings.has(it)
          and not _rest.has(it)
          and not (offered.get(it) is some(fields)
            and closings[it].any(field => fields.has(field))))
    }

    if offered.get(account) is some(fields) and wanted.any(field => fields.has(field)) { continue }
    lost[account] = if not newer.histories.has(account) {
      :gone
    } else if undecided.has(account) {
      :undecided
    } else if differing.has(account) {
      :nothing_to_set
    } else {
      :matches
    }
  }

  lost
}

// What becomes of her decisions. The question shows this very value, and keeping them saves it.
pub data Carryover {
  kept: Decided,
  lost_choices: Map<Text, ChoiceLoss>,
  lost_closings: Map<Text, ClosingLoss>,
  // The other tab's decisions that give way to this one's, and so are lost too.
  overruled: Decided,
  warnings: Warnings,
}

pub fn Carryover.lost_count(self) -> Int {
  @lost_choices.size + @lost_closings.size + @overruled.count()
}

pub fn carry_over(pool: Pool, newer: Incident) -> Carryover {
  // Just what can be kept is, and it's the very choice that she made.
  claim every id: Text {
    made = pool.decided.choices.get(id)
    is_kept = made is some(choice) and can_keep_choice(log_behind(pool, id), newer, id, choice)
    result.kept.choices.get(id) == if is_kept { made } else { none }
  }

  claim if entries(newer, result.kept.choices) returns queue {
    if results_of(newer, Decided { choices: result.kept.choices }) returns results {
      every account: Text {
        made = pool.decided.closings.get(account)
        is_kept = made is some(wanted)
          and results.any(
            it => it.account == account and can_keep_closing(newer, queue, it, wanted)
          )
        result.kept.closings.get(account) == if is_kept { made } else { none }
      }
    }
  }

  // Each of the rest is named as lost, and nothing else is.
  claim every id: Text {
    result.lost_choices.has(id)
      == (pool.decided.choices.has(id) and not result.kept.choices.has(id))
  }

  claim every account: Text {
    result.lost_closings.has(account)
      == (pool.decided.closings.has(account) and not result.kept.closings.has(account))
  }

  claim result.overruled == pool.overruled
  claim result.kept.count() + result.lost_count() == pool.decided.count() + pool.overruled.count()

  claim if entries(newer, result.kept.choices) returns queue {
    if pool.queue_as_seen() returns old_queue { are_due(old_queue, queue, result.warnings) }
  }

  decided = pool.decided
  lost_choices = pooled_choices_lost(pool, newer)
  choices = decided.choices.filter((id, _) => not lost_choices.has(id))
  queue = entries(newer, choices)
  lost_closings =
    closings_lost(newer, queue, results_of(newer, Decided { choices }), decided.closings)
  closings = decided.closings.filter((account, _) => not lost_closings.has(account))
  proof sizes_add_up(decided.choices, choices, lost_choices)
  proof sizes_add_up(decided.closings, closings, lost_closings)
  Carryover {
    kept: Decided { choices, closings },
    lost_choices,
    lost_closings,
    overruled: pool.overruled,
    warnings: warnings_for(pool.queue_as_seen(), queue),
  }
}

proof fn sizes_add_up<V: Copy, L: Copy>(all: Map<Text, V>, kept: Map<Text, V>, lost: Map<Text, L>) {
  require every id: Text { all.has(id) == (kept.has(id) or lost.has(id)) }
  require every id: Text { not (kept.has(id) and lost.has(id)) }
  claim kept.size + lost.size == all.size

  pigeonhole(all.keys(), id => id, kept.keys() + lost.keys())
  pigeonhole(kept.keys() + lost.keys(), id => id, all.keys())
}
