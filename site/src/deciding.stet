// The one way in which a choice is made or cleared for a single failure.
import widgets/dialog
import widgets/toasts
import ./desk
import ./rules/advice { Choice }
import ./rules/queue { Entry }
import ./selection

// Returns whether the choice was made.
pub fn try_choice(entry: Entry, choice: Choice) -> Bool {
  if choice == :replay and entry.failure.event.successes > 0 { return false }
  selection.open(entry.id())
  if entry.needs_asking(choice) {
    is_sure = await dialog.confirm(
      "Revive a canceled subscription?",
      detail: "{entry.failure.event.account} canceled after this event, and could be billed again.",
      accept: "Revive it anyway",
      is_destructive: true,
    )

    // Another tab may have changed things while the question was open.
    if not is_sure or not desk.entries.has(entry) { return false }
  }

  event = entry.failure.event
  was_closed = desk.is_closed(event.account)
  is_made = desk.decide(event, choice)
  if is_made and was_closed { tell_if_reopened(event.account) }
  is_made
}

pub fn clear(entry: Entry) {
  event = entry.failure.event
  was_closed = desk.is_closed(event.account)
  if desk.clear_decision(event) and was_closed { tell_if_reopened(event.account) }
}

fn tell_if_reopened(account: Str) {
  if desk.is_closed(account) { return }
  toasts.show(
    "That removed the closing correction for {account}. Undo brings it back.",
    kind: :warning,
    duration: 10s,
  )
}

pub action choose(entry: Entry, choice: Choice) {
  skip if running

  _ = await try_choice(entry, choice)
}
