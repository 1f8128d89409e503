import ./log/reading { read_log }
import ./log/sample { sample_log }
import ./rules/advice { Choice }
import ./rules/correction_ids { is_substitute_id }
import ./rules/fixtures { failed, month, ok, signup, upgrade }
import ./rules/incident { Incident }
import ./rules/outages { Outage, closings_of, deliveries_of, whims_of }
import ./rules/queue { with_advice }
import ./rules/repairs { repair_list }
import ./rules/subscription { Patch, correction }
import ./rules/verdicts { closing_list, outcomes }

test "once the script has run, the new log shows what was promised and needs nothing more" {
  before = Incident(read_log(sample_log()).deliveries)
  repairs = repair_list(before, with_advice(before, Map(), :every_account))
  promised = outcomes(before, repairs).map(outcome => (outcome.final, outcome.proper))

  ran = read_log(
    repair_script(repairs).replace("}\n", `,"time":"2027-01-09","result":"ok"}` + "\n")
  )
  expect ran.is_usable() and ran.deliveries.size == repairs.size
  after = Incident(before.log + ran.deliveries)
  expect outcomes(after, []).map(outcome => (outcome.present, outcome.proper)) == promised
  expect repair_list(after, with_advice(after, Map(), :every_account)).is_empty()
}

test "the script has each step of the list, in order, under its id" (outage: Outage) {
  incident = Incident(deliveries_of(outage))
  repairs = repair_list(incident, with_advice(incident, whims_of(outage), :every_account))
  ran = read_log(
    repair_script(repairs).replace("}\n", `,"time":"2027-01-09","result":"ok"}` + "\n")
  )
  expect ran.deliveries.map(line => (line.id, line.account, line.change))
    == repairs.map(repair => (repair.id, repair.event.account, repair.change))
  expect repairs.all(repair => is_substitute_id(repair.id) == not repair.is_replay)
}

test "a spreadsheet won't run an account's name as a formula" {
  incident =
    Incident([ok("a", 1, signup, account: "=1+1"), failed("b", 2, upgrade("Pro"), account: "=1+1")])
  expect differences_sheet(outcomes(incident, [])).lines()[1] == `"'=1+1","plan","Basic","Pro"`
}

test "a correction is written with every value that it sets" {
  patch = Patch { status: :past_due, plan: "Pro", seats: :total(0), paid_through: month(2) }
  incident = Incident([failed("a", 1, upgrade("Pro"))])
  expect repair_script(repair_list(incident, Map.of(["a"], id => (id, Choice.correct(patch)))))
    == `{"step":1,"action":"correct","id":"fix1_a","replaces":"a","account":"acme","type":"corrected",`
      + `"state":"past_due","plan":"Pro","seats":"0","paid_through":"2027-02-01"}`
      + "\n"
}

test "closing corrections come last, and once logged they give what was promised" (outage: Outage) {
  before = Incident(deliveries_of(outage))
  repairs = repair_list(before, whims_of(outage))
  promised = outcomes(before, repairs, closings_of(none))
  closings = closing_list(promised)
  script = repair_script(repairs, closings)
  ran = read_log(script.replace("}\n", `,"time":"2027-01-09","result":"ok"}` + "\n")).deliveries
  expect ran[repairs.size..].map(line => (line.id, line.account, line.change))
    == closings.map(closing => (closing.id, closing.account, correction(closing.patch)))
  for position, line in script.lines() { expect line.starts_with(`{"step":` + "{position + 1},") }

  expect outcomes(Incident(before.log + ran), []).map(outcome => (outcome.present, outcome.proper))
    == promised.map(outcome => (outcome.final, outcome.proper))
}
