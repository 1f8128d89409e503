// The danger in one picture, for the first screen. It's worked out as any other log would be.
import ./timeline { Timeline }
import ../log/reading { read_log }
import ../rules/decisions { Decided }
import ../rules/incident { Incident }
import ../rules/previews { foresee }

const example_log = """
  id,time,account,type,result,plan
  evt_1,2026-12-04 09:00,acme,created,ok,Starter
  evt_2,2027-01-04 09:30,acme,upgraded,failed,Team
  evt_3,2027-01-06 16:10,acme,canceled,ok
  """

pub view Example() {
  incident = Incident(read_log(example_log).deliveries)
  upgrade = incident.failures[0].event

  <div class="stack">
    <Timeline
      history={incident.histories[upgrade.account]}
      outcome={foresee(incident, Decided {}, upgrade, :replay)}
    />
    <small class="muted">
      "Replay this upgrade, and a customer who has canceled is active again."
    </small>
  </div>
}
