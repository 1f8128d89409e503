// The question that comes before a different log, if she has decided anything about the last one.
import fields
import extra/data_table { column }
import widgets/dialog
import ../moving { Move }
import ../rules/decisions { Decision }
import ../rules/losses { Loss, LossReason }
import ../words

pub type Answer = keep | start_over | cancel

var asked: Move? = none
var answer: Answer? = none

pub const other_tab_note = "That includes what you've decided in another tab."

pub fn ask(move: Move) -> Answer {
  if move.carryover.kept.count() == 0 {
    is_sure = await dialog.confirm(
      "Start over with this log?",
      detail: "You'll lose {decisions(move.carryover.total())} about the last one."
        + (if move.has_missed_decisions() { " {other_tab_note}" } else { "" })
        + why_no_substitutes(move.carryover.lost),
      accept: "Start over",
      is_destructive: true,
    )

    return if is_sure { :start_over } else { :cancel }
  }

  (@asked, @answer) = (move, none)
  on_exit(() => @asked = none)
  await until @answer is not none
  @answer else panic("she has answered")
}

fn decisions(count: Int) -> Text { count.with_noun("decision", "decisions") }

// Where nothing can be kept, this is the one reason that's given.
fn why_no_substitutes(lost: [Loss]) -> Text {
  var ids = List<Text>()
  for loss in lost {
    if loss.reason is :succeeded and loss.decision is :choice(id, :correct(_)) { ids.push(id) }
  }

  if ids.is_empty() { return "" }
  " A substitute is lost once its event has succeeded, as {words.listed(ids)} "
    + if ids.size == 1 { "has." } else { "have." }
}

fn name_of(decision: Decision) -> Text {
  match decision {
    :choice(id, choice) => "{words.verb(choice)} {id}"
    :closing(account, _) => "Closing correction for {account}"
  }
}

// Draw it once, in a part of the page that's always there.
pub view LogQuestion() {
  if @asked is some(move) { <KeepDialog move={move} on.answer={@answer = value}/> }
}

data Line { decision: Text, reason: Text }

Line is fields.Fields

table explanation(reason: LossReason) -> Str {
  :event_gone     => "Its event has gone."
  :event_changed  => "Its event has changed."
  :succeeded      => "Its event has succeeded."
  :corrected      => "Its correction has already run."
  :account_gone   => "Its account has gone."
  :undecided      => "Its account has an undecided failure."
  :matches        => "Its account no longer differs."
  :nothing_to_set => "It can set none of the values that you chose."
  :overruled      => "This tab has its own decision for it."
}

fn line_for(loss: Loss) -> Line {
  whose = if loss.reason is :overruled { ", in the other tab" } else { "" }
  Line { decision: name_of(loss.decision) + whose, reason: explanation(loss.reason) }
}

view KeepDialog(move: Move, on.answer: Answer) {
  live lines = move.carryover.lost.map(line_for)
  live columns = [
    column("decision", "Lost", sortable: false, cell_class: "wrap"),
    column("reason", "Why", sortable: false, cell_class: "wrap"),
  ]
  live table = data_table.table(@lines, line => line.decision, @columns, is_paged: false)

  (kept, lost) = (move.carryover.kept.count(), move.carryover.lost.size)
  revivals = move.carryover.warnings.new_revivals
  unadvised = move.carryover.warnings.no_longer_advised.map(
    id => name_of(:choice(id, move.carryover.kept.choices[id]))
  )

  <dialog.AlertDialog
    class="keeping"
    aria-label="Keep your decisions with this log?"
    on.close={on.answer(:cancel)}
  >
    <div class="stack">
      <hgroup>
        <h2>"Keep your decisions with this log?"</h2>
        <p class="counts">
          "{decisions(kept)} would be kept, and {if lost == 0 { "none" } else { lost.with_commas() }} lost. "
          "Starting over loses {decisions(move.carryover.total())}."
        </p>
        if move.has_missed_decisions() { <p class="other-tab">{other_tab_note}</p> }
      </hgroup>
      if not @lines.is_empty() {
        <data_table.Table
          table={@table}
          label="Decisions that would be lost"
          cards={false}
          style.max-height="35dvh"
        />
      }
      if not revivals.is_empty() {
        <p class="alert danger revivals" tabindex="0">
          "With this log, {revivals.size.with_noun("kept decision", "kept decisions")} would revive a "
          "canceled subscription, which could be billed again. Check {words.listed(revivals)} in the queue."
        </p>
      }
      if not unadvised.is_empty() {
        <p class="alert warning unadvised" tabindex="0">
          "With this log, {unadvised.size.with_noun("kept decision is", "kept decisions are")} "
          "no longer advised: {words.listed(unadvised)}."
        </p>
      }
      <footer class="row">
        <button autofocus on.click={on.answer(:cancel)}>"Cancel"</button>
        <button class="danger" on.click={on.answer(:start_over)}>"Start over"</button>
        <button class="primary" on.click={on.answer(:keep)}>"Keep my decisions"</button>
      </footer>
    </div>
  </dialog.AlertDialog>
}
