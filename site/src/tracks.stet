// Lays out an account's two histories in columns, for the timeline to draw: the proper order on
// one track, and on the other what was applied, followed by the repairs.
import ./rules/closing { Closing }
import ./rules/history { History }
import ./rules/repairs { Repair }
import ./rules/subscription { Change, Status, Subscription, correction }

pub table Arrival | label: Str {
  on_time         | ""
  late            | "Late"
  again           | "Again"
  replayed        | "Replay"
  substituted     | "Substitute"
  closing         | "Closing"
}

// An event being applied. `from` is its column in the proper order, if it has one.
pub data Landing { id: Text, change: Change, arrival: Arrival, from: Int?, column: Int }

// A run of columns over which the subscription has one status.
pub data Band { status: Status?, start: Int, end: Int }

pub data Tracks {
  landings: List<Landing>,
  proper_bands: List<Band>,
  applied_bands: List<Band>,
  // The first column after the log's end.
  now: Int,
  width: Int,
}

// `may_close` keeps a column for a closing correction, even if there's none to draw.
pub fn lay_out(
  history: History,
  repairs: [Repair],
  closing: Closing? = none,
  may_close: Bool = false,
) -> Tracks {
  var column_of = Map<Text, Int>(), proper = List<(Int, Change)>()
  for column, event in history.events {
    column_of[event.id] = column
    if not event.change.is_correction() { proper.push((column, event.change)) }
  }

  var landings = past_landings(history, column_of)
  now = max(history.events.size, landings.last().map(last => last.column + 1) else 0)
  for step, repair in repairs {
    landings.push(Landing {
      id: repair.event.id,
      change: repair.change,
      arrival: if repair.is_replay { :replayed } else { :substituted },
      from: column_of[repair.event.id],
      column: now + step,
    })
  }

  if closing is some(it) {
    (change, column) = (correction(it.patch), now + repairs.size)
    landings.push(Landing { id: it.id, change, arrival: :closing, from: none, column })
  }

  // Each failure has a column kept for it, so that the drawing holds still as choices are tried.
  failures = history.events.count(event => event.failures > 0)
  width = now + max(1, if may_close or closing is not none { failures + 1 } else { failures })
  applied_bands = bands(landings.map(landing => (landing.column, landing.change)), width)
  Tracks { landings, proper_bands: bands(proper, width), applied_bands, now, width }
}

// A delivery lands under its event, unless an earlier delivery has already got that far.
fn past_landings(history: History, column_of: Map<Text, Int>) -> List<Landing> {
  late = Set.of(history.overtaken().map(event => event.id))
  var landings = List<Landing>(), seen = Set<Text>(), next_free = 0
  for delivery in history.successes {
    id = delivery.id
    arrival: Arrival = if seen.has(id) { :again } else if late.has(id) { :late } else { :on_time }
    column = max(column_of[id], next_free)
    landings.push(Landing { id, change: delivery.change, arrival, from: column_of[id], column })
    seen.add(id)
    next_free = column + 1
  }

  landings
}

fn bands(changes: [(Int, Change)], width: Int) -> List<Band> {
  var state = Subscription {}, found = List<Band>()
  for (column, change) in changes {
    state = state.after(change)
    if edit found.last() is some(last) {
      if last.status == state.status { continue }
      last.end = column
    }

    found.push(Band { status: state.status, start: column, end: width })
  }

  found
}
