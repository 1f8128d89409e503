// One failure: the advice, and where its account would end up with each choice.
import icons { Icon }
import ./choices { Choices }
import ./correction_form { CorrectionForm }
import ./timeline { Timeline }
import ../desk
import ../rules/advice { Choice }
import ../rules/previews { foresee }
import ../rules/queue { Entry }
import ../selection
import ../words

pub view FailurePane(entry: Entry) {
  // The choice that the pointer or the focus is on.
  var considered: Choice? = none
  var is_writing = false

  live shown = @considered else entry.choice else entry.advice.choice
  live outcome = foresee(desk.incident, copy desk.decided, entry.failure.event, @shown)

  event = entry.failure.event

  <article class="pane">
    <header>
      <hgroup>
        <h1>{words.change(event.change)}</h1>
        <p>
          <strong>{event.account}</strong> " · " <code>{event.id}</code>
          " · {words.moment(event.happened)} UTC · failed {words.times(event.failures)}"
        </p>
      </hgroup>
      <Pager/>
    </header>
    if entry.failure.doubtful_renewal is some(pair) {
      <p class="alert warning caution">
        <span>
          <strong>"Check that the customer came back."</strong>
          " This account has {words.doubtful_renewal(pair)}, and may be billed by mistake."
        </span>
      </p>
    }
    <p class="advice" class.revives={entry.advice.reason == :would_revive}>
      <Icon
        name={
          if entry.advice.reason == :would_revive { icons.triangle_alert } else { icons.lightbulb }
        }
      />
      <span><strong>{words.headline(entry.advice.choice)}</strong> " {words.reason(entry)}"</span>
    </p>
    <Choices entry={entry} on.consider={@considered = value} on.write={@is_writing = true}/>
    <Timeline
      history={desk.incident.histories[event.account]}
      outcome={@outcome}
      marked={event.id}
      may_close={desk.is_closed(event.account)}
    />
    <small class="muted caption">
      "The timeline shows “{words.verb(@shown)}”. Point at another choice to see that one."
    </small>
    if @is_writing {
      <CorrectionForm entry={entry} on.close={@is_writing = false}/>
    }
  </article>
}

view Pager() {
  <div class="row pager">
    <small class="muted">"{selection.position + 1} of {selection.listed.size}"</small>
    <button
      class="icon"
      aria-label="Previous failure"
      disabled={selection.position == 0}
      on.click={selection.step(-1)}
    >
      <Icon name={icons.arrow_up}/>
    </button>
    <button
      aria-label="Next failure"
      disabled={selection.position + 1 == selection.listed.size}
      on.click={selection.step(1)}
    >
      "Next" <Icon name={icons.arrow_down}/>
    </button>
  </div>
}
