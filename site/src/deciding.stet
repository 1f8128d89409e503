// The one way in which a choice is made for a single failure.
import widgets/dialog
import ./desk
import ./rules/advice { Choice, change_for }
import ./rules/queue { Entry }
import ./selection

pub action choose(entry: Entry, choice: Choice) {
  skip if running

  if choice == :replay and entry.failure.event.successes > 0 { return }
  selection.open(entry.id())
  if entry.revives(choice) and entry.choice != choice {
    is_sure = await dialog.confirm(
      "Revive a canceled subscription?",
      detail: "{entry.failure.event.account} canceled after this event, and could be billed again.",
      accept: "Revive it anyway",
      is_destructive: true,
    )
    if not is_sure { return }
  }

  desk.decide(entry.id(), choice)
}
