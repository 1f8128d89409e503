// The failures down one side, and the one that's open beside them.
import icons { Icon }
import ./failure_pane { FailurePane }
import ../desk
import ../rules/queue { Entry }
import ../screens
import ../selection { Filter }
import ../words

pub view QueueScreen() {
  live open_id = selection.current?.failure.event.id

  task keep_in_sight {
    restart on @open_id

    if @open_id is some(id) { Window.reveal_row("queue", id) }
  }

  if desk.entries.is_empty() {
    <div class="empty">
      <Icon name={icons.circle_check}/>
      <h2>"No event in this log failed"</h2>
      <p>"There's nothing to decide, but a late or repeated event can still spoil an account."</p>
      <button on.click={screens.show(:accounts)}>"See the accounts"</button>
    </div>
    return
  }

  <div class="queue-screen">
    <section class="side" aria-label="Failed events">
      <Finder/>
      <ul id="queue">
        for entry in selection.listed key entry.id() row_height 56 { <Row entry={entry}/> }
      </ul>
    </section>
    if selection.current is some(entry) {
      <FailurePane key={entry.id()} entry={entry}/>
    } else {
      <div class="empty">
        <p>"No failure matches."</p>
        <button on.click={selection.narrow(:everything, "")}>"Show them all"</button>
      </div>
    }
  </div>
}

view Finder() {
  <div class="finder">
    <input
      type="search"
      aria-label="Search the queue"
      placeholder="Account, id or type"
      value={selection.search}
      on.input={selection.narrow(selection.filter, value)}
    />
    <div class="segmented" role="group" aria-label="Show">
      for filter in Filter.all {
        <button
          aria-pressed={filter == selection.filter}
          on.click={selection.narrow(filter, selection.search)}
        >
          {filter.label}
        </button>
      }
    </div>
  </div>
}

view Row(entry: Entry) {
  event = entry.failure.event

  <li>
    <button
      class="plain failure"
      aria-label="Open {event.id} of {event.account}"
      aria-current={selection.current?.failure.event.id == event.id}
      on.click={selection.open(event.id)}
    >
      <strong>{event.account}</strong>
      if entry.choice is some(choice) {
        <span
          class="badge"
          class.danger={entry.revives(choice)}
          class.primary={not entry.revives(choice)}
        >
          <Icon name={icons.check}/> {words.verb(choice)}
        </span>
      } else if entry.revives(:replay) {
        <span class="hint danger">"Would revive"</span>
      } else {
        <span class="hint">"{words.verb(entry.advice.choice)}?"</span>
      }
      <small>{words.change(event.change)}</small>
      <small class="when">{words.moment(event.happened)}</small>
    </button>
  </li>
}
