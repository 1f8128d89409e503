import time
import ../rules/fixtures { cancellation, failed, more_seats, ok, signup, untimed }
import ../rules/outages { Outage, csv_of, deliveries_of }

fn read_lines(lines: [Text]) -> Reading {
  read_log(
    "id,time,account,type,result,plan,seats,paid_through,processed_at,state\n" + lines.join("\n")
  )
}

fn problems_in(lines: [Text]) -> List<Text> {
  reading = read_lines(lines)
  expect not reading.is_usable()
  reading.problems.map(problem => "{problem.line}: {problem.message}")
}

test "every column reaches the delivery" {
  reading = read_lines(["a,1799055000,acme,created,failed,Pro,5,2027-02-04,1799055060"])
  patch = Patch { plan: "Pro", seats: :total(5), paid_through: time.Date.of(2027, 2, 4) }
  expect reading.is_usable()
  expect reading.deliveries == [
    Delivery {
      id: "a",
      account: "acme",
      happened: Moment.from_ms(1_799_055_000_000),
      processed: Moment.from_ms(1_799_055_060_000),
      has_processed_at: true,
      change: Change { kind: :created, patch },
      has_succeeded: false,
    },
  ]
}

test "only a correction takes its status from the log" {
  reading = read_lines([
    "a,2027-01-04,acme,canceled,ok,,,,,active", "b,2027-01-05,acme,corrected,ok,,,,,past_due",
  ])
  expect reading.deliveries.map(it => it.change.patch.status) == [none, Status.past_due]
}

test "each line that can't be read is reported, and holds up the rest" {
  expect problems_in([
    "a,2027-01-04,acme,canceled,ok",
    "b,yesterday,acme,canceled,ok",
    "c,2027-01-04,,canceled,ok",
    "d,2027-01-04,acme,canceled,pending",
    "e,2027-01-04,acme,upgraded,ok",
    "f,2027-01-04,acme,seats_changed,ok,,many",
    "g,2027-01-04,acme,renewed,ok",
  ])
    == [
      "3: “yesterday” in time isn't a time such as 2027-01-04T09:30:00Z.",
      "4: It has no account.",
      "5: “pending” in result isn't ok or failed.",
      "6: It has no plan.",
      "7: “many” in seats isn't a number such as 5, +2 or -1.",
      "8: It has no paid_through.",
    ]
}

test "one id can't stand for two events" {
  for other in [
    "a,2027-01-05,zed,upgraded,ok,Pro", "a,2027-01-05,acme,upgraded,ok,Max",
    "a,2027-01-05,acme,mystery,ok",
  ] {
    expect problems_in(["a,2027-01-04,acme,upgraded,failed,Pro", other])
      == ["3: Line 2 has a different event with the same id, a."]
  }
}

test "lines of an unknown type are counted and left out" {
  reading = read_lines(["a,2027-01-04,acme,canceled,ok", "b,,,invoice.sent", "c,,,invoice.sent"])
  expect reading.is_usable() and reading.deliveries.size == 1
  expect reading.unknown_types.get("invoice.sent") == 2
}

test "an earlier correction can't be left out as an unknown type" {
  expect problems_in([
    "a,2027-01-04,acme,upgraded,failed,Pro",
    "fix1_a,2027-01-09,acme,subscription.updated,ok,Pro",
    "fix_a,2027-01-09,acme,note,ok",
    "fixture_2,2027-01-09,acme,note,ok",
  ]) == ["3: fix1_a is an earlier correction, so give it the type corrected."]
}

test "a line with a correction's id is read as a correction or not at all, whatever its type" {
  (type_name, result) = (each(Kind.all.map(kind => "{kind.name}") + ["note"]), each("ok", "failed"))
  reading = read_lines([
    "a,2027-01-04,acme,upgraded,failed,Pro",
    "fix12_a,2027-01-09,acme,{type_name},{result},Pro,5,2027-02-04",
  ])
  expect reading.is_usable() == (type_name == "corrected")
}

test "a line with its account's closing id has to be a correction, unless it was saved that way" {
  type_name = each(Kind.all.map(kind => "{kind.name}") + ["note"])
  log = """
    id,time,account,type,result,plan,seats,paid_through
    a,2027-01-04,acme,upgraded,failed,Pro
    close12_acme,2027-01-09,acme,{type_name},ok,Pro,5,2027-02-04
    """
  expect read_log(log).is_usable() == (type_name == "corrected")
  expect read_log(log, is_saved: true).is_usable()
}

test "an id that only resembles a closing correction's is read like any other" {
  reading = read_lines([
    "close1_q4,2027-01-04,acme,canceled,ok",
    "closed_acme,2027-01-05,acme,note,ok",
    "close1_acme,2027-01-06,,note,ok",
  ])
  expect reading.is_usable() and reading.left_out_ids == ["closed_acme", "close1_acme"]
}

test "a log reads back as the deliveries that it was written from" (outage: Outage) {
  log = deliveries_of(outage).sorted_by(line => line.processed)
  reading = read_log(csv_of(log))
  expect reading.deliveries == log and reading.problems.is_empty()
}

test "a log that's newest first is turned round, so its ties are too" {
  lines: List<Text> = [
    "a,2027-01-01,acme,created,ok", "b,2027-01-02,acme,canceled,ok",
    "c,2027-01-02,acme,reactivated,ok",
  ]
  expect read_lines(lines.reversed()).deliveries.map(it => it.id) == ["a", "b", "c"]
  expect read_lines(lines).deliveries.map(it => it.id) == ["a", "b", "c"]
}

test "retries that keep their events' times don't make a log seem to run the other way" {
  lost = List.filled_by(3, at => untimed(failed("e{at}", at + 1, more_seats(1))))
  retries = lost.reversed()
  log = [ok("a", 0, signup)]
    + lost
    + [ok("b", 5, more_seats(1))]
    + retries
    + [ok("c", 6, cancellation)]
    + retries.map(line => Delivery { ..line, has_succeeded: true })
  expect read_log(csv_of(each(log, log.reversed()))).deliveries == log
}

test "a first attempt isn't taken for a retry when it's the retry that has a processed_at" {
  lines = [untimed(failed("a", 1, signup)), ok("b", 2, cancellation), ok("a", 1, signup)]
  expect read_log(csv_of(lines)).deliveries == lines
}

data Layout { is_by_processing: Bool, is_grouped: Bool, is_newest_first: Bool }

test "however a log is laid out, its lines are read oldest first" (
  outage: Outage,
  signup_times: List<u8>,
  layout: Layout,
) {
  var log = deliveries_of(outage)
  for number, at in signup_times {
    log.push(ok("s{number}", at, signup, account: "new{number}"))
  }

  log.sort_by(line => if layout.is_by_processing { line.processed } else { line.happened })
  if layout.is_grouped { log.sort_by(line => line.account[..]) }
  own = log.filter(line => line.account == "acme")

  // It takes two lines with different times to show which way a log runs.
  if own.any(one => own.any(it => one.happened < it.happened and one.processed < it.processed)) {
    reading = read_log(csv_of(if layout.is_newest_first { log.reversed() } else { log }))
    expect reading.deliveries == log and reading.is_turned_round == layout.is_newest_first
  }
}

test "no text makes the reader panic" (text: Text, cells: List<Text>) {
  _ = read_log(text)
  _ = read_lines([cells.join(",")])
}

expect not read_log("").is_usable() and not read_lines([]).is_usable()
