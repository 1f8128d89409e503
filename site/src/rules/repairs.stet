// Turns her choices into the steps of the repair list, and says what running those would do.
import time
import ./advice { Choice, change_for }
import ./correction_ids { event_corrected_by, unused_substitute_prefix }
import ./decisions { Choices }
import ./events { Event, are_in_time_order, has_succeeded, have_distinct_ids }
import ./incident { Failure, Incident }
import ./subscription { Change, Status, Subscription, applied, brings_back }

pub type Repair {
  // The id to send it under. A replay keeps the event's own, and a correction has a new one.
  pub readonly id: Text,
  pub readonly event: Event,
  pub readonly change: Change,
  pub readonly is_replay: Bool,
}
  claim if @is_replay { @id == @event.id and @change == @event.change }
  claim if not @is_replay { @change.kind == :corrected }

// An event, and what's sent to its account in order to repair it.
pub spec data Sending { event: Event, change: Change }

// What these choices send for these failures, in order.
pub spec fn sendings(failures: [Failure], choices: Choices) -> [Sending] {
  last = failures.last() else return []
  earlier = sendings(failures[..failures.size - 1], choices)
  change = change_for(last, choices.get(last.event.id) else :drop) else return earlier
  earlier + [Sending { event: last.event, change }]
}

pub fn repair_list(incident: Incident, choices: Choices) -> List<Repair> {
  // Whatever has been decided, nothing is sent under an id that has succeeded, or sent twice.
  claim every repair in result { not has_succeeded(incident.log, repair.id) }
  claim every later in 0..result.size {
    every earlier in 0..later { result[earlier].id != result[later].id }
  }

  claim every later in 0..result.size {
    every earlier in 0..later {
      result[earlier].event.happened <= result[later].event.happened
    }
  }

  // So no closing correction can have one of these ids.
  claim every repair in result { incident.ids.has(repair.id) or repair.id.starts_with("fix") }

  // So a later log shows which event a correction was for.
  claim every repair in result {
    repair.is_replay or event_corrected_by(repair.id) == repair.event.id
  }

  // The list has what was chosen, and nothing else.
  claim every repair in result {
    choices.get(repair.event.id)
      == if repair.is_replay { Choice.replay } else { Choice.correct(repair.change.patch) }
  }

  claim every failure in incident.failures {
    if choices.get(failure.event.id) is some(choice)
        and change_for(failure, choice) is some(change) {
      any repair in result { repair.event == failure.event and repair.change == change }
    }
  }

  claim result.map(repair => Sending { event: repair.event, change: repair.change })
    == sendings(incident.failures, choices)

  prefix = unused_substitute_prefix(incident.events)
  failures = incident.failures
  prove have_distinct_ids(failures.map(failure => failure.event))
  prove are_in_time_order(failures.map(failure => failure.event))
  prove every failure in failures { not failure.event.id.starts_with(prefix) }
  repairs = failures.filter_map(failure => repair_for(failure, choices, prefix))

  // Without this step, the claim about `event_corrected_by` takes a long search.
  prove every failure in failures {
    if repair_for(failure, choices, prefix) returns found {
      if found is some(repair) and not repair.is_replay {
        event_corrected_by(repair.id) == repair.event.id
      }
    }
  }

  // Without this induction, the claim about `sendings` takes a long search.
  proof sends_in_order(failures, choices, prefix)
  repairs
}

proof fn sends_in_order(failures: [Failure], choices: Choices, prefix: Str) {
  require every failure in failures { repair_for(failure, choices, prefix) returns _ }
  claim failures
      .filter_map(failure => repair_for(failure, choices, prefix))
      .map(repair => Sending { event: repair.event, change: repair.change })
    == sendings(failures, choices)

  if failures.size > 0 {
    sends_in_order(failures[..failures.size - 1], choices, prefix)
  }
}

fn repair_for(failure: Failure, choices: Choices, prefix: Str) -> Repair? {
  event = failure.event
  choice = try choices.get(event.id)
  change = try change_for(failure, choice)
  is_replay = choice == :replay
  Repair { id: if is_replay { event.id } else { prefix + event.id }, event, change, is_replay }
}

// What an account holds once these steps have run from the top.
pub spec fn after_running(incident: Incident, steps: [Repair], account: Str) -> Subscription {
  own = steps.filter(step => step.event.account == account)
  present = incident.histories.get(account)?.present else Subscription {}
  applied(present, own.map(step => step.change))
}

// Whether a step, run straight after `earlier`, revives a subscription that was canceled later.
// This spells the rule out from the log's events, and shares none of the advice's helpers.
pub spec fn would_revive(incident: Incident, earlier: [Repair], step: Repair) -> Bool {
  after_running(incident, earlier, step.event.account).status == Status.canceled
    and brings_back(step.change)
    and any other in incident.events {
      other.account == step.event.account
        and (other.happened >= step.event.happened
          or other.is_date_only and time.date(other.happened) == time.date(step.event.happened))
        and (other.change.kind == :canceled or other.change.patch.status == Status.canceled)
    }
}
