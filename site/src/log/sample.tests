import ./reading { read_log }
import ../rules/incident { Incident }
import ../rules/queue { after_taking_all }
import ../rules/repairs { repair_list }
import ../rules/verdicts { outcomes }

test "the advice repairs the whole sample, but for the accounts that a retry spoiled" {
  reading = read_log(sample_log())
  expect reading.is_usable() and reading.unknown_types.is_empty() and reading.ignored.is_empty()
  incident = Incident(reading.deliveries)
  expect (incident.histories.size, incident.failures.size) == (180, 210)
  choices = after_taking_all(incident, Map())
  expect choices.size == 210
  results = outcomes(incident, repair_list(incident, choices))
  expect results.count(outcome => outcome.verdict == :differs) == 4
}
