// What a closing correction may set, once an account's other steps have left it differing.
import time
import ./correction_ids { account_closed_by, unused_closing_id }
import ./events { Event }
import ./history { History }
import ./incident { is_canceled_by }
import ./subscription { Field, Patch, Status, Subscription, correction, is_known }

// This spells the rule out from the account's events, and shares none of the code's helpers.
pub spec fn came_back(events: [Event]) -> Bool {
  any event in events {
    event.change.kind is :created | :reactivated | :upgraded | :downgraded
      and every other in events {
        not (other.account == event.account
          and (other.change.kind == :canceled or other.change.patch.status == Status.canceled)
          and (other.happened >= event.happened
            or other.is_date_only and time.date(other.happened) == time.date(event.happened)))
      }
  }
}

// A renewal isn't enough, since it may only mean that the customer went on being billed.
fn has_comeback(events: [Event]) -> Bool {
  claim result == came_back(events)

  cancellations = events.filter(event => event.change.cancels()).reversed()
  events.any(
    event => event.change.kind is :created | :reactivated | :upgraded | :downgraded
      and not cancellations.any(it => is_canceled_by(event, it))
  )
}

// Why a value that differs has to be left alone.
pub type Obstacle = unknown_in_proper_order | no_comeback

// `before` is what the account holds after its other steps.
pub fn obstacle(history: History, before: Subscription, field: Field) -> Obstacle? {
  proper = history.proper
  if not before.after(correction(before.patch_to(proper))).agrees_on(field, proper) {
    return Obstacle.unknown_in_proper_order
  }

  // The present state counts too, since the step that revives it may never run.
  is_revival = field == :status
    and (before.is_canceled() or history.present.is_canceled())
    and not proper.is_canceled()
  if is_revival and not has_comeback(history.events) { Obstacle.no_comeback } else { none }
}

pub spec fn can_close(history: History, before: Subscription, field: Field) -> Bool {
  proper = history.proper
  not before.agrees_on(field, proper)
    and (is_known(proper, field) or field == :seats and not is_known(before, :seats))
    and (field != :status
      or proper.is_canceled()
      or not before.is_canceled() and not history.present.is_canceled()
      or came_back(history.events))
}

pub fn closable(history: History, before: Subscription) -> List<Field> {
  claim every field: Field { result.has(field) == can_close(history, before, field) }

  before.differences(history.proper).filter(field => obstacle(history, before, field) is none)
}

// Whether a patch has anything to say about this value.
pub spec fn writes(patch: Patch, field: Field) -> Bool {
  match field {
    :status => patch.status is not none
    :plan => patch.plan is not none
    :seats => patch.seats != :shift(0)
    :paid_through => patch.paid_through is not none
  }
}

// The patch writes just the wanted values that can be closed, and makes each of them proper.
pub spec fn closes(history: History, before: Subscription, wanted: [Field], patch: Patch) -> Bool {
  every field: Field {
    is_set = wanted.has(field) and can_close(history, before, field)
    writes(patch, field) == is_set
      and before.after(correction(patch))
        .agrees_on(field, if is_set { history.proper } else { before })
  }
}

// Sets those of the wanted values that can be closed. It's empty if there are none.
pub fn closing_patch(history: History, before: Subscription, wanted: [Field]) -> Patch {
  claim closes(history, before, wanted, result)

  fields = closable(history, before).filter(field => wanted.has(field))
  whole = before.patch_to(history.proper)
  Patch {
    status: if fields.has(:status) { whole.status } else { none },
    plan: if fields.has(:plan) { whole.plan } else { none },
    seats: if fields.has(:seats) { whole.seats } else { :shift(0) },
    paid_through: if fields.has(:paid_through) { whole.paid_through } else { none },
  }
}

// The values that she wants set, by account. What they're set to is worked out each time, so
// nothing that's saved can go stale.
pub type Closings = Map<Text, List<Field>>

pub type Closing { pub readonly id: Text, pub readonly account: Text, pub readonly patch: Patch }
  claim not @patch.is_empty()
  claim account_closed_by(@id) == @account

// `taken` are the log's ids.
pub fn closing_for(
  history: History,
  before: Subscription,
  wanted: [Field],
  taken: Set<Text>,
) -> Closing? {
  claim closes(history, before, wanted, result?.patch else Patch {})
  claim if result is some(closing) {
    closing.account == history.account and not taken.has(closing.id)
  }

  patch = closing_patch(history, before, wanted)
  if patch.is_empty() { return none }
  Closing { id: unused_closing_id(history.account, taken), account: history.account, patch }
}
