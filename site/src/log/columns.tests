// Writes one log under other names for its columns, beside columns that could be taken for them.
import ./reading { Reading, read_log }

type Format = csv | json

const plain: List<List<Text>> = [
  ["id", "time", "account", "type", "result", "seats", "paid_through"],
  ["a", "2027-01-04", "acme", "renewed", "failed", "+2", "2027-02-04"],
  ["b", "2027-01-05", "acme", "canceled", "ok", "3", "2027-02-05"],
]

// For each of those columns, something else that would be read without complaint.
const decoys: List<Text> = ["x", "2027-01-09", "zed", "created", "timeout", "9", "2027-09-09"]

// Each column's names, with the better ones in the first group.
const names: List<List<List<Text>>> = [
  [["id", "event_id"]],
  [["time", "occurred_at", "timestamp", "created_at", "created"]],
  [["account", "account_id", "subscription", "subscription_id"], ["customer", "customer_id"]],
  [["type", "event_type"], ["kind"]],
  [["result", "outcome"], ["status"]],
  [["seats"], ["quantity"]],
  [["paid_through"], ["period_end", "current_period_end"]],
]

fn read_table(rows: [List<Text>], format: Format) -> Reading {
  read_log(match format {
    :csv => rows.map(row => row.join(",")).join("\n")
    :json => rows[1..].map(row => json_line(rows[0], row)).join("\n")
  })
}

fn json_line(header: [Text], row: [Text]) -> Text {
  "\{" + List.filled_by(row.size, at => "\"{header[at]}\":\"{row[at]}\"").join(",") + "}"
}

// The plain log with the column moved to the end, as `name`, and a decoy in its place.
fn beside_decoy(column: Int, name: Str, decoy_name: Str) -> List<List<Text>> {
  var rows = copy plain
  for position, row in plain {
    rows[position][column] = if position == 0 { decoy_name } else { decoys[column] }
    rows[position].push(if position == 0 { name } else { row[column] })
  }

  rows
}

fn is_read_truly(reading: Reading) -> Bool {
  reading.is_usable() and reading.deliveries == read_table(plain, :csv).deliveries
}

test "a column is read under any of its names, or under two that agree" {
  (column, format) = (each(0..names.size), each(Format.csv, Format.json))
  for name in names[column].flat_map(group => group) {
    var renamed = copy plain
    renamed[0][column] = name
    expect is_read_truly(read_table(renamed, format))
    if name == plain[0][column] { continue }
    for position, row in plain { renamed[position].push(row[column]) }

    expect is_read_truly(read_table(renamed, format))
  }
}

test "a log is held up if another column is just as likely to be the one" {
  (column, format) = (each(0..names.size), each(Format.csv, Format.json))
  for group in names[column] {
    for name in group {
      for rival in group.filter(it => it != name) {
        expect not read_table(beside_decoy(column, name, rival), format).is_usable()
      }
    }
  }
}

test "a lesser name is passed over, and can't then stand in on a line that lacks the better" {
  (column, format) = (each(0..names.size), each(Format.csv, Format.json))
  for name in names[column][0] {
    for lesser in names[column].get(1) else [] {
      var rows = beside_decoy(column, name, lesser)
      expect is_read_truly(read_table(rows, format))
      for line in 1..rows.size {
        var short = copy rows
        _ = short[line].pop()
        expect not read_table(short, format).is_usable()
      }
    }
  }
}

test "a JSON value is read only if it's text or a number" {
  (column, value) = (each(0..names.size), each(`{"id":"x"}`, `["x"]`, "true"))
  line = json_line(plain[0], plain[1]).replace("\"{plain[1][column]}\"", value)
  expect not read_log(line).is_usable()
}

test "what isn't read can't hold up a log" {
  expect read_log(
    [
      `{"id":"a","time":"2027-01-04","subscription":"s","customer":"c","type":"canceled","result":"ok","state":{}}`,
      `{"id":"b","time":"2027-01-05","created":"2027-01-06","customer":"c","type":"note","plan":{}}`,
    ].join("\n")
  ).is_usable()
}

// The plain log with one more column, which has this value on its last line.
fn with_column(name: Str, value: Str) -> List<List<Text>> {
  [plain[0] + [name], plain[1] + [""], plain[2] + [value]]
}

test "a column is named as ignored just if what it holds makes no difference" {
  others: List<Text> = ["plan", "processed_at", "Processed At", "state", "processedAt", "Note"]
  all = names.flat_map(groups => groups.flat_map(group => group)) + others
  format = each(Format.csv, Format.json)
  for name in all.filter(it => not plain[0].has(it)) {
    reading = read_table(with_column(name, "2027-09-09"), format)
    expect reading.ignored == if is_read_truly(reading) { [name] } else { [] }
  }
}

fn ignored_in(lines: [Text]) -> List<Text> {
  reading = read_log(lines.join("\n"))
  expect reading.is_usable()
  reading.ignored
}

test "an empty column is named if it wouldn't be read, and one with no heading if it has a value" {
  expect ignored_in([
    "id,time,account,type,result,state,plan, Note ,,,status",
    "a,2027-01-04,acme,canceled,ok,,,,x,",
  ]) == ["Note", "status", "column 9"]
}

const cancellation = `"time":"2027-01-04","type":"canceled","result":"ok"`

test "a JSON key is named once, whatever its value, its spelling or its line" {
  expect ignored_in([
    `{"id":"a","account":"acme","plan":null,"Note":1,` + cancellation + "}",
    `{"id":"b","account":"acme","note":2,"data":{"plan":"Pro"},` + cancellation + "}",
    `{"id":"c","type":"invoice.sent","amount":null,"":1}`,
  ]) == ["Note", "data", "amount", `""`]
}

test "a lesser name isn't named if some line goes by it, nor a state that a correction has" {
  both = `{"id":"a","subscription":"s","customer":"s",` + cancellation + "}"
  expect ignored_in([both]) == ["customer"]
  expect ignored_in([both, `{"id":"b","customer":"s",` + cancellation + "}"]) == []
  expect ignored_in([both.replace(`r":"s"`, `r":"c"`), `{"id":"b","customer":"c","type":"note"}`])
    == ["customer"]
  expect ignored_in(["id,time,account,type,result,state", "a,2027-01-04,acme,corrected,ok,active"])
    == []
}
