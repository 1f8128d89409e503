// Logs that could be read in a way that breaks one of the brief's rules.
import ./reading { read_log }
import ../rules/incident { Incident }
import ../rules/queue { with_advice }
import ../rules/repairs { repair_list }

// What's wrong with a log, or else the id of each step that the advice gives for it.
fn answer_to(lines: [Text]) -> List<Text> {
  reading = read_log(lines.join("\n"))
  if not reading.problems.is_empty() {
    return reading.problems.map(problem => "{problem.line}: {problem.message}")
  }

  incident = Incident(reading.deliveries)
  repair_list(incident, with_advice(incident, Map(), :every_account)).map(step => step.id)
}

test "a line's own id doesn't hide that its event has succeeded" {
  expect answer_to([
    "id,event_id,time,account,type,result,seats",
    "1,evt_a,2027-01-04,acme,seats_changed,failed,+2",
    "2,evt_a,2027-01-05,acme,seats_changed,ok,+2",
  ]) == ["2: Either id or event_id could be the id. Rename the one that isn't."]
}

test "the time of an attempt doesn't put an event after its cancellation" {
  expect answer_to([
    "id,timestamp,created,account,type,result,plan",
    "b,2027-01-05,2027-01-05,acme,canceled,ok,",
    "a,2027-01-06,2027-01-04,acme,upgraded,failed,Team",
  ]) == ["3: Either timestamp or created could be the time. Rename the one that isn't."]
}

test "an account's other subscription doesn't hide a cancellation" {
  expect answer_to([
    "id,time,account,subscription,type,result,paid_through",
    "a,2027-01-04,acme,sub_1,renewed,failed,2027-02-04",
    "b,2027-01-05,acme,sub_1,canceled,ok,",
    "c,2027-01-06,acme,sub_2,created,ok,",
  ]) == ["2: Either account or subscription could be the account. Rename the one that isn't."]
}

const lost_upgrade =
  `{"id":"a","time":"2027-01-04","type":"upgraded","result":"failed","plan":"Team",`

const later_cancellation = `{"id":"b","time":"2027-01-05","type":"canceled","result":"ok",`

test "a cancellation that names only the customer isn't filed under another account" {
  expect answer_to([
    lost_upgrade + `"subscription":"sub_1","customer":"cus_1"}`,
    later_cancellation + each(`"subscription":null,"customer":"cus_1"}`, `"customer":"cus_1"}`),
  ]) == ["2: It has customer but no subscription, which line 1 goes by."]
}

test "a whole JSON object isn't taken for an account's name" {
  expect answer_to([
    lost_upgrade + `"subscription":"sub_1"}`,
    later_cancellation + `"subscription":{"id":"sub_1","status":"canceled"}}`,
  ]) == ["2: Its subscription isn't text or a number."]
}

test "a JSON line can't give two results" {
  expect answer_to([later_cancellation + `"account":"acme","Result":"failed"}`])
    == ["1: Two columns are called result."]
}

// In each of these, an upgrade and then a cancellation succeed on one day, after a lost renewal.
test "a log that's grouped by account isn't turned round for the order of its accounts" {
  expect answer_to([
    "id,time,account,type,result,plan,paid_through",
    "a,2027-01-04,acme,renewed,failed,,2027-02-04",
    "b,2027-01-05,acme,upgraded,ok,Team,",
    "c,2027-01-05,acme,canceled,ok,,",
    "d,2027-01-03,birch,created,ok,,",
    "e,2027-01-02,cedar,created,ok,,",
  ]) == ["fix1_a"]
}

test "a log that's oldest first isn't turned round because its backlog ran newest first" {
  expect answer_to([
    "id,time,processed_at,account,type,result,plan,paid_through",
    "y,2027-01-02,2027-01-02,acme,created,ok,,",
    "z,2027-01-03,2027-01-08,acme,payment_failed,failed,,",
    "a,2027-01-04,2027-01-07,acme,renewed,failed,,2027-02-04",
    "b,2027-01-05,2027-01-06,acme,upgraded,ok,Team,",
    "c,2027-01-05,2027-01-06,acme,canceled,ok,,",
  ]) == ["fix1_a"]
}

test "an earlier correction isn't taken for something that the customer did" {
  expect answer_to([
    "id,time,account,type,result,seats",
    "a,2027-01-01,acme,created,ok,5",
    "b,2027-01-04,acme,seats_changed,failed,+2",
    "fix1_b,2027-01-09,acme,seats_changed,ok,+2",
  ]) == ["4: fix1_b is an earlier correction, so give it the type corrected."]
}
