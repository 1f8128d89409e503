// The two files that she leaves with.
import csv
import json { Json }
import time
import ./log/cells { write_seats }
import ./rules/closing { Closing }
import ./rules/repairs { Repair }
import ./rules/subscription { Change, Status, correction }
import ./rules/verdicts { Outcome }
import ./words

type Action = replay | correct

// The names are a log's own, so a step that has run needs only a time and a result to be read back.
data Step {
  step: Int,
  action: Action,
  id: Text,
  replaces: Text?,
  account: Text,
  event_type: Text,
  state: Status?,
  plan: Text?,
  seats: Text?,
  paid_through: time.Date?,
}

Action is Json
Step is Json { event_type as "type" }

// One JSON object on each line, for a script to run from the top.
pub fn repair_script(repairs: [Repair], closings: [Closing] = []) -> Text {
  var steps = List<Step>()
  for repair in repairs {
    step = step_for(steps.size + 1, repair.id, repair.event.account, repair.change)
    steps.push(
      if repair.is_replay {
        Step { ..step, action: :replay }
      } else {
        Step { ..step, replaces: repair.event.id }
      }
    )
  }

  for closing in closings {
    steps.push(step_for(steps.size + 1, closing.id, closing.account, correction(closing.patch)))
  }

  steps.map(step => "{json.encode(step)}\n").join("")
}

fn step_for(step: Int, id: Str, account: Str, change: Change) -> Step {
  patch = change.patch
  Step {
    step,
    action: :correct,
    id,
    replaces: none,
    account,
    event_type: change.kind.name,
    state: patch.status,
    plan: patch.plan,
    seats: write_seats(patch.seats),
    paid_through: patch.paid_through,
  }
}

// A row for each value that the repairs leave wrong, for a spreadsheet.
pub fn differences_sheet(outcomes: [Outcome]) -> Text {
  var sheet = csv.Writer.for_people(',', [:words])
  sheet.write_row(["account", "field", "after_repairs", "proper"])
  for outcome in outcomes {
    for field in outcome.final.differences(outcome.proper) {
      (final, proper) = (words.value(outcome.final, field), words.value(outcome.proper, field))
      sheet.write_row([outcome.account, field.name, final, proper])
    }
  }

  sheet.take_text()
}
