// An account's proper order above what was really applied, with a line from each event to where it
// landed. A line that crosses others is an event landing on top of later ones.
import ../rules/events { Event }
import ../rules/history { History }
import ../rules/verdicts { Outcome }
import ../tracks { Band, Landing, lay_out }
import ../words

// This is the narrowest that a column gets, in pixels.
const column_width = 100

// `marked` is the id of an event to draw attention to.
pub view Timeline(history: History, outcome: Outcome, marked: Str = "", may_close: Bool = false) {
  live tracks = lay_out(history, outcome.repairs, outcome.closing, may_close)

  task show_marked {
    column = history.events.find_where(event => event.id == marked) else return
    Window.scroll("timeline", max(0, column - 2) * column_width, 0)
  }

  <figure id="timeline" class="timeline" tabindex="0" aria-label="Timeline of {history.account}">
    <div class="grid" style.--columns="{@tracks.width}" style.--column-width="{column_width}px">
      <div class="future" style.--start="{@tracks.now}" style.--end="{@tracks.width}">
        "Repairs"
      </div>
      <span class="lane proper">"Proper order"</span>
      for column, event in history.events {
        <EventMark event={event} column={column} is_marked={event.id == marked}/>
      }
      for band in @tracks.proper_bands key band.start { <StatusBand band={band} class="proper"/> }
      <svg viewBox="0 0 {@tracks.width * 100} 100" preserveAspectRatio="none" aria-hidden="true">
        for landing in @tracks.landings key landing.column {
          source = landing.from else continue
          (from, to) = (source * 100, landing.column * 100)
          <path
            class="arrives-{landing.arrival.name}"
            d="M {from} 0 C {from} 80, {to} 20, {to} 100"
          />
        }
      </svg>
      <span class="lane applied">"As applied"</span>
      for band in @tracks.applied_bands key band.start { <StatusBand band={band} class="applied"/> }
      for landing in @tracks.landings key landing.column { <LandingMark landing={landing}/> }
    </div>
  </figure>
}

view EventMark(event: Event, column: Int, is_marked: Bool) {
  is_lost = event.successes == 0

  <div
    class="event"
    class.marked={is_marked}
    tabindex="0"
    style.--start="{column}"
    data-tip="{event.id} · {words.change(event.change)}"
  >
    <strong>{event.change.kind.label}</strong>
    <span>{words.patch_parts(event.change.patch).join(", ")}</span>
    <small>{words.moment(event.happened)}</small>
  </div>
  <i class="dot proper" class.lost={is_lost} style.--start="{column}"></i>
  if is_lost {
    <span class="stub danger" style.--start="{column}">"Failed"</span>
  } else if event.change.is_correction() {
    <span class="stub muted" style.--start="{column}">"Left out"</span>
  }
}

view LandingMark(landing: Landing) {
  <i class="dot applied arrives-{landing.arrival.name}" style.--start="{landing.column}"></i>
  if landing.arrival != :on_time {
    <div class="landing arrives-{landing.arrival.name}" style.--start="{landing.column}">
      <strong>{landing.arrival.label}</strong>
      <span>
        if landing.change.is_correction() {
          {words.patch_parts(landing.change.patch).join(", ")}
        } else {
          {landing.change.kind.label}
        }
      </span>
    </div>
  }
}

view StatusBand(band: Band, ...div) {
  <div
    class="band"
    class.is-active={band.status is some(:active)}
    class.is-past-due={band.status is some(:past_due)}
    class.is-canceled={band.status is some(:canceled)}
    style.--start="{band.start}"
    style.--end="{band.end}"
    ...
  >
    {band.status?.label else "Unknown"}
  </div>
}
