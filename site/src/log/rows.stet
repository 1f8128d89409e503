// Splits pasted text into rows of named cells. It may be CSV, TSV or a JSON object on each line.
import csv
import json

pub data Problem { line: Size, message: Text }

// A column may go by any of its names. If a log has several of them, the earliest here wins.
pub table Column | names: Str                                   | is_required: Bool {
  id             | "id event_id"                                | true
  time           | "time occurred_at timestamp created_at created" | true
  account        | "account account_id subscription subscription_id customer customer_id" | true
  event_type     | "type event_type kind"                       | true
  outcome        | "result outcome status"                      | true
  plan           | "plan"                                       | false
  seats          | "seats quantity"                             | false
  paid_through   | "paid_through period_end current_period_end" | false
  processed_at   | "processed_at"                               | false
  state          | "state"                                      | false
}

pub fn Column.title(self) -> Str { @names.cut(' ').0 }

pub data Row { line: Size, cells: Map<Text, Text> }

// A blank cell is the same as a missing one.
pub fn Row.get(self, column: Column) -> Text? {
  for name in column.names.words() {
    if @cells.get(name) is some(cell) {
      return if cell.is_empty() { none } else { cell }
    }
  }

  none
}

pub fn rows_in(text: Str, edit problems: List<Problem>) -> List<Row> {
  start = text.trim()
  if start.starts_with("[") {
    problems.push(Problem {
      line: 1,
      message: "This is a JSON array. Put one event on each line, as jq -c '.[]' does.",
    })

    return []
  }

  if start.starts_with("\{") { return json_rows(text, edit problems) }
  csv_rows(text, edit problems) catch e {
    problems.push(Problem { line: e.line, message: "This isn't CSV: {e.kind.message()}." })
    []
  }
}

pub fn plain_name(name: Str) -> Text {
  name.trim().lower_ascii().replace(" ", "_").replace("-", "_")
}

fn csv_rows(text: Str, edit problems: List<Problem>) -> List<Row> {
  var reader = csv.reader(text, csv.guess_separator(text))
  if not reader.next() { return [] }
  header = reader.row.map(plain_name)
  if header_fault(header) is some(message) {
    problems.push(Problem { line: reader.line, message })
    return []
  }

  var rows = List<Row>()
  while reader.next() {
    if reader.row.all(cell => cell.is_blank()) { continue }
    if reader.row.size > header.size {
      problems.push(Problem { line: reader.line, message: "It has more cells than the header." })
      continue
    }

    var cells = Map<Text, Text>()
    for position, cell in reader.row { cells[header[position]] = cell.trim() }
    rows.push(Row { line: reader.line, cells })
  }

  rows
}

fn header_fault(header: [Text]) -> Text? {
  missing = Column.all
    .filter(
      column => column.is_required and not column.names.words().list().any(it => header.has(it))
    )
    .map(column => "{column.title()}")
  if not missing.is_empty() {
    return "The first line has to name the columns, and it lacks {missing.join(", ")}."
  }

  repeated =
    try header.first_where(name => not name.is_empty() and header.count(it => it == name) > 1)
  "Two columns are called {repeated}."
}

fn json_rows(text: Str, edit problems: List<Problem>) -> List<Row> {
  var rows = List<Row>()
  for index, line in text.lines() {
    if line.is_blank() { continue }
    cells = json_cells(line) catch _ {
      problems.push(Problem { line: index + 1, message: "This isn't a whole JSON object." })
      continue
    }

    rows.push(Row { line: index + 1, cells })
  }

  rows
}

fn json_cells(line: Str) -> Map<Text, Text> {
  var cells = Map<Text, Text>()
  document = json.parse(line)
  for member in document.root().entries() {
    (name, value) = (member.name, member.value)
    if not value.has_value() { continue }
    cells[plain_name(name)] = if value.as_text() is some(text) { text.trim() } else { value.json() }
  }

  cells
}
