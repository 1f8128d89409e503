// One account's whole story, whether or not any of its events failed.
import icons { Icon }
import widgets/dialog
import ./closing_form { ClosingForm }
import ./state_list { StateList, VerdictLine }
import ./timeline { Timeline }
import ../causes
import ../desk
import ../screens
import ../words

pub view AccountDialog(account: Str, on.close) {
  var is_closing = false

  outcome = desk.outcomes.first_where(it => it.account == account) else return
  history = desk.incident.histories.get(account) else return
  entries = desk.entries_of(account)

  <dialog.Dialog class="account" aria-label="Account {account}" on.close={on.close()}>
    <div class="stack">
      <header class="row">
        <h2>{account}</h2>
        <button class="ghost icon end" aria-label="Close" on.click={on.close()}>
          <Icon name={icons.x}/>
        </button>
      </header>
      <Timeline history={history} outcome={outcome}/>
      <div class="states">
        <section>
          <h3>"Now"</h3><StateList state={outcome.present} proper={outcome.proper}/>
        </section>
        <section>
          <h3>"After the repairs"</h3>
          <StateList state={outcome.final} proper={outcome.proper}/>
          <VerdictLine outcome={outcome}/>
        </section>
        <section>
          <h3>"Proper order"</h3><StateList state={outcome.proper} proper={outcome.proper}/>
        </section>
      </div>
      if outcome.verdict == :differs {
        <p class="alert warning causes">{causes.likely_causes(history, entries).join(" ")}</p>
        notes = causes.closing_notes(history, outcome, entries)
        if not notes.is_empty() { <p class="notes">{notes.join(" ")}</p> }
      }
      if outcome.closing is some(closing) {
        <div class="row closed">
          <span>
            <span class="badge">"Closing"</span>
            " " <code>{closing.id}</code> ": {words.patch_parts(closing.patch).join(", ")}"
          </span>
          <button class="end" on.click={desk.remove_closing(account)}>"Remove it"</button>
        </div>
      }
      <div class="row">
        if desk.offer_of(account) is not none {
          <button class="primary" on.click={@is_closing = true}>"Add a closing correction…"</button>
        }
        for entry in entries key entry.id() {
          <button on.click={screens.show_failure(entry.id())}>
            "{entry.failure.event.change.kind.label} {entry.id()}" <Icon name={icons.arrow_right}/>
          </button>
        }
      </div>
    </div>
  </dialog.Dialog>
  if @is_closing {
    <ClosingForm account={account} on.close={@is_closing = false}/>
  }
}
