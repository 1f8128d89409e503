// One failure: the advice, and where its account would end up with each choice.
import icons { Icon }
import ./choices { Choices }
import ../desk
import ../rules/queue { Entry }
import ../selection
import ../words

pub view FailurePane(entry: Entry) {
  event = entry.failure.event

  <article class="pane">
    <header>
      <hgroup>
        <h1>{words.change(event.change)}</h1>
        <p>
          <strong>{event.account}</strong> " · " <code>{event.id}</code>
          " · {words.moment(event.happened)} UTC · failed {event.failures.with_noun("time", "times")}"
        </p>
      </hgroup>
      <Pager/>
    </header>
    <p class="advice" class.revives={entry.advice.reason == :would_revive}>
      <Icon
        name={
          if entry.advice.reason == :would_revive { icons.triangle_alert } else { icons.lightbulb }
        }
      />
      <span><strong>{words.headline(entry.advice.choice)}</strong> " {words.reason(entry)}"</span>
    </p>
    <Choices entry={entry}/>
  </article>
}

view Pager() {
  <div class="row pager">
    <small class="muted">"{selection.position + 1} of {selection.listed.size}"</small>
    <button
      class="icon"
      aria-label="Previous failure"
      disabled={selection.position == 0}
      on.click={selection.step(-1)}
    >
      <Icon name={icons.arrow_up}/>
    </button>
    <button
      aria-label="Next failure"
      disabled={selection.position + 1 == selection.listed.size}
      on.click={selection.step(1)}
    >
      "Next" <Icon name={icons.arrow_down}/>
    </button>
  </div>
}
