// The three choices side by side, between the account as it is and as it should be.
import icons { Icon }
import ./state_list { StateList, VerdictLine }
import ../deciding
import ../desk
import ../rules/advice { Choice }
import ../rules/previews { awaited_fields, foresee }
import ../rules/queue { Entry }
import ../rules/subscription { Field }
import ../selection
import ../words

pub view Choices(entry: Entry, on.consider: Choice?, on.write) {
  failure = entry.failure
  patch = entry.correction()

  <div class="choices">
    <div class="column labels" aria-hidden="true">
      <span></span>
      for field in Field.all { <span>{field.label}</span> }
    </div>
    <section class="column now">
      <h2>"Now"</h2>
      <StateList state={failure.present} proper={failure.proper}/>
    </section>
    <section class="column proper">
      <h2>"Proper order"</h2>
      <StateList state={failure.proper} proper={failure.proper}/>
    </section>
    if failure.event.successes > 0 {
      <section class="column option replay closed">
        <h2>"Replay"</h2>
        <p><Icon name={icons.lock}/> "This id has already succeeded, so it can't be replayed."</p>
      </section>
    } else {
      <Option entry={entry} choice={:replay} class="replay" on.consider={on.consider(value)}/>
    }
    <Option entry={entry} choice={:drop} class="drop" on.consider={on.consider(value)}/>
    if patch.is_empty() {
      <section class="column option substitute closed">
        <h2>"Substitute"</h2>
        <p>"This event has left nothing to correct."</p>
        <footer>
          <button aria-label="Write a correction" on.click={on.write()}>"Write your own…"</button>
        </footer>
      </section>
    } else {
      <Option
        entry={entry}
        choice={:correct(patch)}
        class="substitute"
        on.consider={on.consider(value)}
      >
        <button
          class="icon"
          aria-label="Edit the correction"
          data-tip="Edit the correction"
          on.click={on.write()}
        >
          <Icon name={icons.pencil}/>
        </button>
      </Option>
    }
  </div>
  <Footnote entry={entry}/>
}

view Option(entry: Entry, choice: Choice, on.consider: Choice?, children: view(), ...section) {
  live outcome = foresee(desk.incident, copy desk.decided, entry.failure.event, choice)
  live awaited = awaited_fields(desk.incident, copy desk.choices, entry.failure.event, choice)
  live is_advised = entry.advice.choice == choice
  live is_chosen = entry.choice == choice

  <section
    class="column option"
    class.advised={@is_advised}
    class.chosen={@is_chosen}
    on.pointerenter={on.consider(choice)}
    on.pointerleave={on.consider(none)}
    on.focusin={on.consider(choice)}
    on.focusout={on.consider(none)}
    ...
  >
    <h2>
      {words.verb(choice)}
      if @is_advised { <span class="badge primary">"Advised"</span> }
      if entry.revives(choice) { <span class="badge danger">"Revives"</span> }
    </h2>
    <StateList state={@outcome.final} proper={@outcome.proper} awaited={@awaited}/>
    <VerdictLine outcome={@outcome} awaited={@awaited}/>
    <footer>
      <button
        class.primary={if entry.choice is none { @is_advised } else { @is_chosen }}
        aria-label={words.verb(choice)}
        aria-pressed={@is_chosen}
        on.click={deciding.choose(entry, choice)}
      >
        if @is_chosen { <Icon name={icons.check}/> "Chosen" } else { {words.verb(choice)} }
      </button>
      children()
    </footer>
  </section>
}

view Footnote(entry: Entry) {
  others = desk.entries_of(entry.failure.event.account).filter(other => other.id() != entry.id())
  undecided = others.count(other => other.choice is none)

  <div class="row footnote">
    <small class="muted">
      "Each choice shows where the account ends up"
      if others.size > undecided { ", with its other decisions" }
      "."
      if desk.is_closed(entry.failure.event.account) {
        " Only the chosen one has its closing correction, which any change removes."
      }
      if undecided > 0 {
        " It has {undecided.with_noun("more failure", "more failures")} to decide, and an hourglass marks what waits on that."
      }
    </small>
    if entry.choice is not none {
      <button class="small ghost end" on.click={deciding.clear(entry)}>"Clear decision"</button>
    }
  </div>
}
