// A tab that has failed to save goes its own way, so a change of log may have two tabs' decisions
// to allow for. This makes one set of them.
import ./decisions { Decided }
import ./events { Event }
import ./incident { Incident }
import ./queue { Entry, entries }

// A log, and what one tab has decided about it.
pub data Tab { incident: read Incident, decided: Decided }

// Only how often it has failed or succeeded may differ.
pub fn is_same_event(earlier: Event, newer: Event) -> Bool {
  Event { ..earlier, failures: newer.failures, successes: newer.successes } == newer
}

pub fn events_by_id(incident: Incident) -> Map<Text, Event> {
  claim every event in incident.events { result.get(event.id) == event }
  claim every id, event in result { event.id == id and incident.events.has(event) }

  Map.of(incident.events, event => (event.id, event))
}

spec fn is_shared_choice(own: Tab, other: Tab, id: Str) -> Bool {
  own.decided.choices.get(id) == other.decided.choices.get(id) and any mine in own.incident.events {
    any theirs in other.incident.events { mine.id == id and is_same_event(mine, theirs) }
  }
}

pub type Pool {
  pub readonly own: Tab,
  pub readonly other: Tab,
  // This tab's decisions, and the other's about whatever this one hasn't decided.
  pub readonly decided: Decided,
  // The rest of the other's, but for those that are the very same as this one's.
  pub readonly overruled: Decided,
}
  claim is_joined(@own.decided.choices, @other.decided.choices, @decided.choices)
  claim is_joined(@own.decided.closings, @other.decided.closings, @decided.closings)
  claim every id: Text {
    is_overruled = @own.decided.choices.has(id) and not is_shared_choice(@own, @other, id)
    @overruled.choices.get(id) == if is_overruled { @other.decided.choices.get(id) } else { none }
  }
  claim every account: Text {
    (mine, theirs) = (@own.decided.closings.get(account), @other.decided.closings.get(account))
    @overruled.closings.get(account)
      == if mine is not none and mine != theirs { theirs } else { none }
  }

pub fn Pool.new(take own: Tab, take other: Tab) -> Pool {
  claim result.own == old own and result.other == old other

  (mine, theirs) = (own.decided, other.decided)
  (my_events, their_events) = (events_by_id(own.incident), events_by_id(other.incident))
  decided = Decided {
    choices: joined(mine.choices, theirs.choices),
    closings: joined(mine.closings, theirs.closings),
  }

  overruled = Decided {
    choices: theirs.choices.filter(
      (id, choice) => mine.choices.get(id) is some(made)
        and not (made == choice and are_one_event(my_events.get(id), their_events.get(id)))
    ),
    closings: theirs.closings.filter(
      (account, wanted) => mine.closings.get(account) is some(made) and made != wanted
    ),
  }

  Pool { own, other, decided, overruled }
}

fn are_one_event(mine: Event?, theirs: Event?) -> Bool {
  is_same_event(mine else return false, theirs else return false)
}

// Both tabs' queues as she saw them, without the choices that are overruled.
pub fn Pool.queue_as_seen(self) -> List<Entry> {
  claim if entries(@own.incident, @own.decided.choices) returns mine {
    if entries(@other.incident, @other.decided.choices) returns others {
      mine.all(entry => result.has(entry))
        and others.all(entry => result.has(entry) or @overruled.choices.has(entry.id()))
        and result.all(
          entry => mine.has(entry) or others.has(entry) and not @overruled.choices.has(entry.id())
        )
    }
  }

  theirs = entries(@other.incident, @other.decided.choices)
  entries(@own.incident, @own.decided.choices)
    + theirs.filter(entry => not @overruled.choices.has(entry.id()))
}

// The log about which this choice was made.
pub spec fn log_behind(pool: Pool, id: Str) -> Incident {
  if pool.own.decided.choices.has(id) { pool.own.incident } else { pool.other.incident }
}

spec fn is_joined<V: Copy + Equal>(
  first: Map<Text, V>,
  second: Map<Text, V>,
  all: Map<Text, V>,
) -> Bool {
  every id: Text {
    all.get(id) == if first.has(id) { first.get(id) } else { second.get(id) }
  }
}

fn joined<V: Copy + Equal>(first: Map<Text, V>, second: Map<Text, V>) -> Map<Text, V> {
  claim is_joined(first, second, result)

  var all = copy first
  for id, value in second {
    if not first.has(id) { all[id] = value }
  }

  all
}
