// The page's state: a log, and what has been decided about it. Everything else is derived.
import json { Json }
import storage
import ./log/reading { read_log }
import ./rules/incident { Incident }
import ./rules/advice { Choice }
import ./rules/queue
import ./rules/repairs { Decisions, repair_list }

data Work { log: Text = "", decisions: Decisions = Map() }

Work is Json

live work = storage.slot("work", Work {})

pub live log = @work.value.log
pub live decisions = @work.value.decisions
pub live reading = read_log(@log)
pub live is_open = @reading.is_usable()
pub live incident = Incident(if @is_open { @reading.deliveries } else { [] })
pub live entries = queue.entries(@incident, @decisions)
pub live undecided = @entries.count(entry => entry.choice is none)
pub live repair_steps = repair_list(@incident, @decisions)
pub live outcomes = repairs.outcomes(@incident, @repair_steps)

// Decisions belong to the log that they were made about, so another log starts with none.
pub fn open(text: Str) {
  if text == @log { return }
  @work.set(Work { log: text })
}

pub fn decide(id: Str, choice: Choice) { @work.change(it => it.decisions[id] = choice) }

pub fn clear_decision(id: Str) { @work.change(it => _ = it.decisions.swap_remove(id)) }
