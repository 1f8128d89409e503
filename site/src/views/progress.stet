// How far the work has got, and the way to take all of the remaining advice at once.
import icons { Icon }
import widgets/dialog
import ../desk
import ../rules/decisions { Decided }
import ../rules/queue { after_taking_all }
import ../rules/verdicts { Outcome, Verdict, results_of }
import ../screens
import ../words

pub view Progress() {
  var is_asking = false

  total = desk.entries.size

  <section class="progress" aria-label="Progress">
    <p class="decided">
      <strong>"{(total - desk.undecided).with_commas()} of {total.with_commas()}"</strong>
      " failures decided"
    </p>
    <Tally results={desk.outcomes}/>
    if desk.undecided > desk.skipped_by_take_all.size {
      <button on.click={@is_asking = true}>
        <Icon name={icons.list_checks}/> "Take all the advice…"
      </button>
    } else if desk.undecided > 0 {
      <button on.click={screens.show_undecided()}>
        "See the {desk.undecided.with_commas()} left to you" <Icon name={icons.arrow_right}/>
      </button>
    } else if screens.current != :repairs {
      <button on.click={screens.show(:repairs)}>
        "See the repair list" <Icon name={icons.arrow_right}/>
      </button>
    }
    if @is_asking { <AdvicePreview on.close={@is_asking = false}/> }
  </section>
}

const tally_order: List<Verdict> = [:already_right, :repaired, :differs]

pub view Tally(results: [Outcome]) {
  counts =
    tally_order.map(verdict => (verdict, results.count(outcome => outcome.verdict == verdict)))

  <div class="tally">
    <ul aria-label="Accounts">
      for (verdict, count) in counts key verdict {
        <li class="is-{verdict.name}">
          <strong>{count.with_commas()}</strong> " {tally_label(verdict, count)}"
        </li>
      }
    </ul>
    <div class="bar" aria-hidden="true">
      for (verdict, count) in counts key verdict {
        <span class="is-{verdict.name}" style.flex-grow="{count}"></span>
      }
    </div>
  </div>
}

table tally_label(verdict: Verdict, count: Int) -> Str {
  :already_right | 1 => "account already right"
  :already_right | _ => "accounts already right"
  :repaired      | _ => "repaired"
  :differs       | 1 => "still differs"
  :differs       | _ => "still differ"
}

view AdvicePreview(on.close) {
  live advised = after_taking_all(desk.incident, desk.choices)
  live results = results_of(desk.incident, Decided { ..desk.decided, choices: @advised })
  live new_verbs = @advised
    .filter((id, _) => not desk.choices.has(id))
    .values()
    .map(choice => "{words.verb(choice)}")

  fn accept() {
    desk.take_advice()
    on.close()
  }

  <dialog.Dialog class="preview" aria-label="Take all the advice" on.close={on.close()}>
    <div class="stack">
      <hgroup>
        <h2>"Take the advice for {@new_verbs.size.with_noun("failure", "failures")}?"</h2>
        <p>"What you've already decided stays as it is, and you can undo this."</p>
      </hgroup>
      <dl class="stats">
        for verb in ["Replay", "Drop", "Substitute"] {
          <div><dt>{verb}</dt><dd>{@new_verbs.count(it => it == verb).with_commas()}</dd></div>
        }
      </dl>
      <Tally results={@results}/>
      if not desk.skipped_by_take_all.is_empty() {
        <p class="alert warning">
          "It leaves {desk.skipped_by_take_all.size.with_noun("failure", "failures")} to you. "
          "Where an account was renewed after canceling, the log can't say whether the customer came back."
        </p>
      }
      <footer class="row">
        <button class="end" on.click={on.close()}>"Not now"</button>
        <button class="primary" on.click={accept()}>"Take the advice"</button>
      </footer>
    </div>
  </dialog.Dialog>
}
