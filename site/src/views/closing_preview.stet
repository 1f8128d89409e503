// What "Close them all" would do, before she agrees to it.
import fields
import extra/data_table { column }
import widgets/dialog
import ./progress { Tally }
import ../desk
import ../rules/offers { after_closing_all }
import ../rules/verdicts { Outcome, results_of }
import ../words

data Line { account: Text, changes: Text }

Line is fields.Fields

fn line_for(outcome: Outcome) -> Line {
  (before, after) = (outcome.unclosed, outcome.final)
  changes = before.differences(after)
    .map(field => "{field.label}: {words.value(before, field)} → {words.value(after, field)}")
  Line { account: outcome.account, changes: changes.join(", ") }
}

pub view ClosingPreview(on.close) {
  live results = results_of(desk.incident, after_closing_all(desk.incident, desk.decided))
  live taken = Set.of(
    desk.offers.filter(offer => not offer.is_skipped_by_close_all).map(offer => offer.account)
  )
  live closed = @results.filter(it => @taken.has(it.account)).sorted_by(it => it.account)
  live left = desk.offers.count(offer => offer.is_skipped_by_close_all)
  live lines = @closed.map(line_for)
  live columns = [
    column("account", "Account", sortable: false, cell_class: "wrap"),
    column("changes", "What changes", sortable: false, cell_class: "wrap"),
  ]
  live table = data_table.table(@lines, line => line.account, @columns, is_paged: false)

  fn accept() {
    desk.close_all()
    on.close()
  }

  canceled = @closed.count(it => it.final.is_canceled() and not it.unclosed.is_canceled())
  revived = @closed.count(it => it.unclosed.is_canceled() and not it.final.is_canceled())

  <dialog.Dialog class="preview" aria-label="Close them all" on.close={on.close()}>
    <div class="stack">
      <hgroup>
        <h2>"Add {@closed.size.with_noun("closing correction", "closing corrections")}?"</h2>
        <p>"They follow all the other steps, and you can undo this."</p>
      </hgroup>
      <dl class="stats">
        <div><dt>"Canceled"</dt><dd>{canceled.with_commas()}</dd></div>
        <div><dt>"Made live"</dt><dd>{revived.with_commas()}</dd></div>
        <div><dt>"Left to you"</dt><dd>{@left.with_commas()}</dd></div>
      </dl>
      if not @lines.is_empty() {
        <data_table.Table
          table={@table}
          label="Accounts to close"
          cards={false}
          style.max-height="35dvh"
        />
      }
      <Tally results={@results}/>
      if @left > 0 {
        <p class="alert warning">
          "Where an account was renewed after canceling, or a decision goes against the advice, "
          "you can close it on its own."
        </p>
      }
      <footer class="row">
        <button class="end" on.click={on.close()}>"Not now"</button>
        <button class="primary" disabled={@closed.is_empty()} on.click={accept()}>
          "Close them"
        </button>
      </footer>
    </div>
  </dialog.Dialog>
}
