// The one way in which a choice is made for a single failure.
import widgets/dialog
import ./desk
import ./rules/advice { Choice }
import ./rules/queue { Entry }
import ./selection

// Returns whether the choice was made.
pub fn try_choice(entry: Entry, choice: Choice) -> Bool {
  if choice == :replay and entry.failure.event.successes > 0 { return false }
  selection.open(entry.id())
  if entry.needs_asking(choice) {
    is_sure = await dialog.confirm(
      "Revive a canceled subscription?",
      detail: "{entry.failure.event.account} canceled after this event, and could be billed again.",
      accept: "Revive it anyway",
      is_destructive: true,
    )

    // Another tab may have changed things while the question was open.
    if not is_sure or not desk.entries.has(entry) { return false }
  }

  desk.decide(entry.failure.event, choice)
}

pub action choose(entry: Entry, choice: Choice) {
  skip if running

  _ = await try_choice(entry, choice)
}
