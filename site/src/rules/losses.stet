// Which of her decisions a newer log loses, and why. The rest are kept.
import ./advice { Choice }
import ./closing { Closings, can_close }
import ./correction_ids { event_corrected_by }
import ./decisions { Choices, Decided, Decision, is_among }
import ./events { Event, has_succeeded }
import ./incident { Incident }
import ./offers { offers_in }
import ./pool { Pool, events_by_id, is_same_event, log_behind }
import ./queue { Entry }
import ./subscription { Field }
import ./verdicts { Outcome }

pub type LossReason =
  // These are for a choice.
  | event_gone
  | event_changed
  | succeeded
  | corrected
  // These are for a closing correction.
  | account_gone
  | undecided
  | matches
  | nothing_to_set
  // This is for the other tab's decision, where this tab has one of its own.
  | overruled

pub data Loss { decision: Decision, reason: LossReason }

// These losses name each decision of `made` that isn't kept, and nothing else.
pub spec fn names_the_rest(made: Decided, kept: Decided, lost: [Loss]) -> Bool {
  kept.count() + lost.size == made.count() and every decision: Decision {
    lost.any(it => it.decision == decision)
      == (is_among(made, decision) and not is_among(kept, decision))
  }
}

spec fn is_newly_corrected(earlier: Incident, newer: Incident, id: Str) -> Bool {
  any event in newer.events {
    event_corrected_by(event.id) == id
      and has_succeeded(newer.log, event.id)
      and not has_succeeded(earlier.log, event.id)
  }
}

// The very event is still a failure, and what the choice sends hasn't been applied meanwhile.
pub spec fn can_keep_choice(earlier: Incident, newer: Incident, id: Str, choice: Choice) -> Bool {
  has_run = match choice {
    :replay => has_succeeded(newer.log, id)
    :drop => false
    :correct(_) => is_newly_corrected(earlier, newer, id)
      or has_succeeded(newer.log, id) and not has_succeeded(earlier.log, id)
  }

  not has_run and any was in earlier.events {
    any now in newer.events {
      was.id == id
        and now.id == id
        and now.account == was.account
        and now.happened == was.happened
        and now.is_date_only == was.is_date_only
        and now.change == was.change
        and now.failures > 0
    }
  }
}

// Just what can be kept is, and it's the very choice that she made.
pub spec fn are_kept_choices(pool: Pool, newer: Incident, kept: Choices) -> Bool {
  every id: Text {
    made = pool.decided.choices.get(id)
    is_kept = made is some(choice) and can_keep_choice(log_behind(pool, id), newer, id, choice)
    kept.get(id) == if is_kept { made } else { none }
  }
}

// Gives the choices that are kept, and those that are lost.
pub fn sift_choices(pool: Pool, newer: Incident) -> (Choices, List<Loss>) {
  claim are_kept_choices(pool, newer, result.0)
  claim names_the_rest(
    Decided { choices: pool.decided.choices },
    Decided { choices: result.0 },
    result.1,
  )
  claim every loss in result.1 { loss.reason is not :overruled }

  (own, other) = (Earlier(pool.own.incident, newer), Earlier(pool.other.incident, newer))
  events = events_by_id(newer)
  var kept = Choices(), lost = List<Loss>()
  made = pool.decided.choices
  for id, choice in made {
    invariant every it: Text {
      is_kept = not _rest.has(it)
        and made.get(it) is some(chosen)
        and can_keep_choice(log_behind(pool, it), newer, it, chosen)
      kept.get(it) == if is_kept { made.get(it) } else { none }
    }

    invariant kept.size + lost.size + _rest.size() == made.size
    invariant every loss in lost { loss.reason is not :overruled }
    invariant every decision: Decision {
      lost.any(loss => loss.decision == decision)
        == (decision is :choice(it, _)
          and is_among(Decided { choices: made }, decision)
          and not _rest.has(it)
          and not kept.has(it))
    }

    // A choice is weighed against the log of the tab that it comes from.
    earlier = if pool.own.decided.choices.has(id) { own } else { other }
    was = earlier.events.get(id)
    if choice_loss(choice, was, events.get(id), earlier.corrected_since.has(id)) is some(reason) {
      lost.push(Loss { decision: :choice(id, choice), reason })
    } else {
      kept[id] = choice
    }
  }

  (kept, lost)
}

// What it takes to weigh a choice that was made about an earlier log.
data Earlier { events: Map<Text, Event>, corrected_since: Set<Text> }

fn Earlier.new(earlier: Incident, newer: Incident) -> Earlier {
  Earlier { events: events_by_id(earlier), corrected_since: newly_corrected(earlier, newer) }
}

// The events for which a correction has succeeded since the earlier log.
fn newly_corrected(earlier: Incident, newer: Incident) -> Set<Text> {
  claim every id: Text { result.has(id) == is_newly_corrected(earlier, newer, id) }

  known = Set.of(earlier.events.filter(event => event.successes > 0).map(event => event.id))
  prove every id: Text { known.has(id) == has_succeeded(earlier.log, id) }
  var corrected = Set<Text>()
  for done, event in newer.events {
    invariant every id: Text {
      corrected.has(id) == newer.events[..done].any(
        it => it.successes > 0 and not known.has(it.id) and event_corrected_by(it.id) == id
      )
    }

    if event.successes == 0 or known.has(event.id) { continue }
    if event_corrected_by(event.id) is some(id) { corrected.add(id) }
  }

  corrected
}

fn choice_loss(choice: Choice, earlier: Event?, newer: Event?, is_corrected: Bool) -> LossReason? {
  event = newer else return LossReason.event_gone
  was = earlier else return LossReason.event_changed
  if not is_same_event(was, event) { return LossReason.event_changed }
  has_gone_through = match choice {
    :replay => event.successes > 0
    :drop => false
    // One that she made in spite of a success was never meant to stand in for the event.
    :correct(_) => event.successes > 0 and was.successes == 0
  }

  if event.failures == 0 or has_gone_through { return LossReason.succeeded }

  // The list would give the correction a new id, and so send it a second time.
  if choice is :correct(_) and is_corrected { LossReason.corrected } else { none }
}

spec fn is_all_decided(queue: [Entry], account: Str) -> Bool {
  queue.all(entry => entry.failure.event.account != account or entry.choice is not none)
}

// Its account has no undecided failure, and it can set one of the values that she wants.
spec fn can_keep_closing(
  newer: Incident,
  queue: [Entry],
  outcome: Outcome,
  wanted: [Field],
) -> Bool {
  is_all_decided(queue, outcome.account)
    and wanted.any(field => can_close(newer.histories[outcome.account], outcome.unclosed, field))
}

// Just what can be kept is, for the very values that she chose.
pub spec fn are_kept_closings(
  newer: Incident,
  queue: [Entry],
  results: [Outcome],
  made: Closings,
  kept: Closings,
) -> Bool {
  every account: Text {
    is_kept = made.get(account) is some(wanted)
      and results.any(it => it.account == account and can_keep_closing(newer, queue, it, wanted))
    kept.get(account) == if is_kept { made.get(account) } else { none }
  }
}

// Gives the closing corrections that are kept, and those that are lost. `queue` and `results` are
// the newer log's, with just the choices that are kept.
pub fn sift_closings(
  newer: Incident,
  queue: [Entry],
  results: [Outcome],
  closings: Closings,
) -> (Closings, List<Loss>) {
  proved require results.map(outcome => outcome.account) == newer.histories.keys()
  proved require every outcome in results { outcome.closing is none }
  claim are_kept_closings(newer, queue, results, closings, result.0)
  claim names_the_rest(Decided { closings }, Decided { closings: result.0 }, result.1)
  claim every loss in result.1 { loss.reason is not :overruled }

  offers = offers_in(newer, queue, results)
  offered = Map.of(offers, offer => (offer.account, offer.fields))
  undecided = Set.of(queue.filter(it => it.choice is none).map(it => it.failure.event.account))
  differing = Set.of(results.filter(it => it.verdict is :differs).map(it => it.account))

  // The rule speaks of outcomes, and the loop looks up offers. These steps tie the two together.
  // First, an account has one outcome, and the map has each offer and nothing else.
  prove results.all_distinct(outcome => outcome.account)
  prove every outcome in results { newer.histories.has(outcome.account) }
  prove every offer in offers { offered.has(offer.account) }
  prove every account, fields in offered {
    any offer in offers { offer.account == account and offer.fields == fields }
  }

  // So a value is in the map just if a closing correction could set it.
  prove every outcome in results {
    every field: Field {
      (offered.get(outcome.account) is some(fields) and fields.has(field))
        == (is_all_decided(queue, outcome.account)
          and can_close(newer.histories[outcome.account], outcome.unclosed, field))
    }
  }

  // So the loop's test is the rule.
  prove every account, wanted in closings {
    (offered.get(account) is some(fields) and wanted.any(field => fields.has(field)))
      == results.any(it => it.account == account and can_keep_closing(newer, queue, it, wanted))
  }

  var kept = Closings(), lost = List<Loss>()
  for account, wanted in closings {
    invariant every it: Text {
      is_kept = not _rest.has(it)
        and closings.get(it) is some(chosen)
        and offered.get(it) is some(fields)
        and chosen.any(field => fields.has(field))
      kept.get(it) == if is_kept { closings.get(it) } else { none }
    }

    invariant kept.size + lost.size + _rest.size() == closings.size
    invariant every loss in lost { loss.reason is not :overruled }
    invariant every decision: Decision {
      lost.any(loss => loss.decision == decision)
        == (decision is :closing(it, _)
          and is_among(Decided { closings }, decision)
          and not _rest.has(it)
          and not kept.has(it))
    }

    if offered.get(account) is some(fields) and wanted.any(field => fields.has(field)) {
      kept[account] = wanted
      continue
    }

    reason: LossReason = if not newer.histories.has(account) {
      :account_gone
    } else if undecided.has(account) {
      :undecided
    } else if differing.has(account) {
      :nothing_to_set
    } else {
      :matches
    }

    lost.push(Loss { decision: :closing(account, wanted), reason })
  }

  (kept, lost)
}

// The other tab's decisions that give way to this one's are lost, whatever the newer log says.
pub fn overruled_losses(pool: Pool) -> List<Loss> {
  claim names_the_rest(pool.overruled, Decided {}, result)
  claim every loss in result { loss.reason is :overruled }

  decisions = pool.overruled.choices.map((id, choice) => Decision.choice(id, choice))
    + pool.overruled.closings.map((account, wanted) => Decision.closing(account, wanted))
  decisions.map(decision => Loss { decision, reason: :overruled })
}
