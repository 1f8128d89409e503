// Where she sees what a closing correction would do to one account, and picks its values.
import widgets/dialog
import ./state_list { StateList, VerdictLine }
import ../causes
import ../desk
import ../rules/previews { foresee_closing }
import ../rules/subscription { Field }
import ../words

pub view ClosingForm(account: Str, on.close) {
  var left_out: List<Field> = []

  // Another tab may take the offer away while this is open.
  live offered: List<Field> = desk.offer_of(account)?.fields else []
  live wanted = @offered.filter(field => not @left_out.has(field))

  fn want(field: Field, is_wanted: Bool) {
    if is_wanted { @left_out.retain(it => it != field) } else { @left_out.push(field) }
  }

  fn add() {
    if not @wanted.is_empty() and desk.close(account, @wanted) { on.close() }
  }

  history = desk.incident.histories.get(account) else return
  outcome = foresee_closing(desk.incident, copy desk.decided, account, @wanted)

  <dialog.Dialog class="closing" aria-label="Closing correction" on.close={on.close()}>
    <form on.submit={add()}>
      <hgroup>
        <h2>"Add a closing correction"</h2>
        <p>"It's sent to {account} after all the other steps."</p>
      </hgroup>
      if history.doubtful_renewal is some(pair) {
        <p class="alert warning caution">
          "This account has {words.doubtful_renewal(pair)}. Check that the customer came back."
        </p>
      }
      <div class="values">
        for field in @offered {
          <label>
            <input type="checkbox" checked={@wanted.has(field)} on.change={want(field, checked)}/>
            "{field.label}: {words.value(outcome.proper, field)}"
          </label>
        }
        if @offered.is_empty() { <p>"This account is no longer offered one."</p> }
        for note in causes.left_alone(history, outcome) { <small class="muted">{note}</small> }
      </div>
      <section class="before" aria-label="Before">
        <h3>"Before"</h3>
        <StateList state={outcome.unclosed} proper={outcome.proper}/>
      </section>
      <section class="after" aria-label="After">
        <h3>"After"</h3>
        <StateList state={outcome.final} proper={outcome.proper}/>
        <VerdictLine outcome={outcome}/>
      </section>
      <footer>
        <button type="button" on.click={on.close()}>"Not now"</button>
        <button class="primary" disabled={@wanted.is_empty()}>"Add it"</button>
      </footer>
    </form>
  </dialog.Dialog>
}
