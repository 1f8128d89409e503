// Where she writes a correcting event of her own, and sees its result as she types.
import time
import widgets/dialog
import ./state_list { StateList, VerdictLine }
import ../deciding
import ../desk
import ../log/cells
import ../rules/previews { foresee }
import ../rules/queue { Entry }
import ../rules/subscription { Patch, Seats, Status }

// The seats are kept as they're typed, since a sign changes their meaning.
data Draft { status: Status?, plan: Text, seats: Text, paid_through: time.Date? }

fn draft_of(patch: Patch) -> Draft {
  Draft {
    status: patch.status,
    plan: patch.plan else "",
    seats: cells.write_seats(patch.seats) else "",
    paid_through: patch.paid_through,
  }
}

// Gives none if the seats can't be read.
fn Draft.patch(self) -> Patch? {
  Patch {
    status: @status,
    plan: if @plan.is_blank() { none } else { @plan.trim() },
    seats: if @seats.is_blank() { Seats.shift(0) } else { try cells.seats(@seats.trim()) },
    paid_through: @paid_through,
  }
}

pub view CorrectionForm(entry: Entry, on.close) {
  var draft = draft_of(entry.correction())

  live patch = @draft.patch()

  action save() {
    skip if running

    written = @patch else return
    if written.is_empty() { return }
    if await deciding.try_choice(entry, :correct(written)) { await on.close() }
  }

  event = entry.failure.event

  <dialog.AlertDialog class="correction" aria-label="Correcting event" on.close={on.close()}>
    <form on.submit={save()}>
      <hgroup>
        <h2>"Substitute a correction"</h2>
        <p>
          "It's sent to {event.account} in place of {event.id}. A blank field is left as it is."
        </p>
      </hgroup>
      <div class="fields">
        <label>
          "Status"
          <select value={edit @draft.status}>
            <option value="">"Leave as it is"</option>
            for status in Status.all { <option value={status.name}>{status.label}</option> }
          </select>
        </label>
        <label>"Plan" <input value={edit @draft.plan}/></label>
        <label>
          "Seats"
          <input placeholder="5, +2 or -1" aria-invalid={@patch is none} value={edit @draft.seats}/>
        </label>
        <label>"Paid through" <input type="date" value={edit @draft.paid_through}/></label>
      </div>
      if @patch is some(written) {
        <Result entry={entry} patch={written}/>
      } else {
        <p class="result danger" role="alert">
          "Give the seats as a total such as 5, or a change such as +2."
        </p>
      }
      <footer>
        <button
          type="button"
          class="ghost fill"
          on.click={@draft = draft_of(entry.before.patch_to(entry.failure.proper))}
        >
          "Fill in the proper values"
        </button>
        <button type="button" on.click={on.close()}>"Discard"</button>
        <button class="primary" disabled={(@patch else Patch {}).is_empty()}>
          "Substitute this"
        </button>
      </footer>
    </form>
  </dialog.AlertDialog>
}

view Result(entry: Entry, patch: Patch) {
  live outcome = foresee(desk.incident, copy desk.decided, entry.failure.event, :correct(patch))

  <section class="result" aria-label="Result">
    <h3>
      "The account ends up"
      if entry.revives(:correct(patch)) { <span class="badge danger">"Revives"</span> }
    </h3>
    <StateList state={@outcome.final} proper={@outcome.proper}/>
    <VerdictLine outcome={@outcome}/>
  </section>
}
