// Runs the repair list from the top, and marks each step that revives a later cancellation.
import ./incident { Incident, is_canceled_by }
import ./repairs { Repair, after_running, would_revive }
import ./subscription { Subscription }

pub table Mark | label: Str {
  revives      | "Revives"
  // A step above has revived the account already, but this one would if that didn't run.
  could_revive | "Could revive"
}

pub data Step { repair: Repair, mark: Mark? }

spec fn is_marked_truly(incident: Incident, earlier: [Repair], step: Step) -> Bool {
  from_the_top = would_revive(incident, earlier, step.repair)
  alone = would_revive(incident, [], step.repair)
  (step.mark is some(:revives)) == from_the_top
    and (step.mark is none) == not (from_the_top or alone)
}

pub fn marked(incident: Incident, repairs: [Repair]) -> List<Step> {
  claim result.map(step => step.repair) == repairs
  claim every position, step in result { is_marked_truly(incident, repairs[..position], step) }

  var states = Map<Text, Subscription>(), steps = List<Step>()
  for done, repair in repairs {
    invariant every account: Text {
      (states.get(account) else present_of(incident, account))
        == after_running(incident, repairs[..done], account)
    }

    present = present_of(incident, repair.event.account)
    before = states.get(repair.event.account) else present
    mark: Mark? = if is_revival(incident, before, repair) {
      Mark.revives
    } else if is_revival(incident, present, repair) {
      Mark.could_revive
    } else {
      none
    }

    steps.push(Step { repair, mark })
    states[repair.event.account] = before.after(repair.change)
  }

  steps
}

fn present_of(incident: Incident, account: Str) -> Subscription {
  incident.histories.get(account)?.present else Subscription {}
}

fn is_revival(incident: Incident, before: Subscription, repair: Repair) -> Bool {
  history = incident.histories.get(repair.event.account) else return false
  before.is_revived_by(repair.change) and history.events.any(it => is_canceled_by(repair.event, it))
}
