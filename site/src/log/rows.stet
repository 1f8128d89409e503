// Splits pasted text into rows of named cells. It may be CSV, TSV or a JSON object on each line.
import csv
import json

pub data Problem { line: Size, message: Text }

// A column may go by any of its names. A stand-in is read only if it has none of those.
pub table Column | names: Str        | stand_ins: Str                   | is_required: Bool {
  id             | "id event_id"     | ""                               | true
  time           | "time occurred_at timestamp created_at created" | "" | true
  account        | "account account_id subscription subscription_id" | "customer customer_id" | true
  event_type     | "type event_type" | "kind"                           | true
  outcome        | "result outcome"  | "status"                         | true
  plan           | "plan"            | ""                               | false
  seats          | "seats"           | "quantity"                       | false
  paid_through   | "paid_through"    | "period_end current_period_end"  | false
  processed_at   | "processed_at"    | ""                               | false
  state          | "state"           | ""                               | false
}

pub fn Column.title(self) -> Str { @names.cut(' ').0 }

fn Column.goes_by(self, name: Str) -> Bool {
  "{@names} {@stand_ins}".words().list().any(it => it == name)
}

pub data Row {
  line: Size,
  cells: Map<Text, Text> = Map(),
  // Why a cell can't be trusted, by its name. That only matters if it's read.
  faults: Map<Text, Text> = Map(),
}

// Reading a cell would take a guess, and a wrong one could hide a success or a cancellation.
pub data Unclear { message: Text }

// A blank cell is the same as a missing one.
pub fn Row.get(self, column: Column) -> Text? {
  own = @among(column.names)
  names = if own.is_empty() { @among(column.stand_ins) } else { own }
  name = try names.first()
  if @faults.get(name) is some(message) { fail Unclear { message } }
  if names.first_where(other => @contradicts(other, name)) is some(rival) {
    fail Unclear {
      message: "Either {name} or {rival} could be the {column.title()}. Rename the one that isn't.",
    }
  }

  if @cells[name].is_empty() { none } else { @cells[name] }
}

fn Row.among(self, names: Str) -> List<Text> {
  names.words().list().filter(name => @cells.has(name)).map(name => "{name}")
}

fn Row.contradicts(self, other: Str, name: Str) -> Bool {
  not @cells[other].is_empty() and @cells[other] != @cells[name]
}

pub data Sheet {
  rows: List<Row> = [],
  // Each column or JSON key as it's first written, by its plain name.
  headings: Map<Text, Text> = Map(),
}

// Whether no column goes by this name, or it's a stand-in that never gets to stand in.
pub fn Sheet.ignores(self, name: Str) -> Bool {
  column = Column.all.first_where(it => it.goes_by(name)) else return true
  better = column.names.words().list()
  if better.any(it => it == name) or not better.any(it => @headings.has(it)) { return false }
  not @rows.any(
    row => row.cells.has(name) and row.among(column.names).is_empty() and not row.faults.has(name)
  )
}

// Once any line shows that a stand-in means something else, it can't stand in on another.
fn distrust_stand_ins(edit rows: [Row]) {
  var faults = Map<Text, Text>()
  for row in rows {
    for column in Column.all {
      name = row.among(column.names).first() else continue
      for stand_in in row.among(column.stand_ins) {
        if faults.has(stand_in) or not row.contradicts(stand_in, name) { continue }
        faults[stand_in] = "It has {stand_in} but no {name}, which line {row.line} goes by."
      }
    }
  }

  for edit row in rows {
    for name, fault in faults { row.faults[name] = fault }
  }
}

pub fn sheet_in(text: Str, edit problems: List<Problem>) -> Sheet {
  start = text.trim()
  if start.starts_with("[") {
    problems.push(Problem {
      line: 1,
      message: "This is a JSON array. Put one event on each line, as jq -c '.[]' does.",
    })

    return Sheet {}
  }

  var sheet = if start.starts_with("\{") {
    json_sheet(text, edit problems)
  } else {
    csv_sheet(text, edit problems) catch e {
      problems.push(Problem { line: e.line, message: "This isn't CSV: {e.kind.message()}." })
      Sheet {}
    }
  }

  distrust_stand_ins(edit sheet.rows)
  sheet
}

pub fn plain_name(name: Str) -> Text {
  name.trim().lower_ascii().replace(" ", "_").replace("-", "_")
}

fn csv_sheet(text: Str, edit problems: List<Problem>) -> Sheet {
  var reader = csv.reader(text, csv.guess_separator(text))
  if not reader.next() { return Sheet {} }
  header = reader.row.map(plain_name)
  if header_fault(header) is some(message) {
    problems.push(Problem { line: reader.line, message })
    return Sheet {}
  }

  var sheet = Sheet {}
  for position, name in header {
    if not name.is_empty() { sheet.headings[name] = reader.row[position].trim() }
  }

  while reader.next() {
    if reader.row.all(cell => cell.is_blank()) { continue }
    if reader.row.size > header.size {
      problems.push(Problem { line: reader.line, message: "It has more cells than the header." })
      continue
    }

    var cells = Map<Text, Text>()
    for position, cell in reader.row {
      cells[header[position]] = cell.trim()

      // A comma at the end of each line isn't worth a mention, so this waits for a value.
      if header[position].is_empty() and not cell.is_blank() {
        sheet.headings["column {position + 1}"] = "column {position + 1}"
      }
    }

    sheet.rows.push(Row { line: reader.line, cells })
  }

  sheet
}

fn header_fault(header: [Text]) -> Text? {
  missing = Column.all
    .filter(column => column.is_required and not header.any(name => column.goes_by(name)))
    .map(column => "{column.title()}")
  if not missing.is_empty() {
    return "The first line has to name the columns, and it lacks {missing.join(", ")}."
  }

  repeated =
    try header.first_where(name => not name.is_empty() and header.count(it => it == name) > 1)
  named_twice(repeated)
}

fn named_twice(name: Str) -> Text { "Two columns are called {name}." }

fn json_sheet(text: Str, edit problems: List<Problem>) -> Sheet {
  var sheet = Sheet {}
  for index, line in text.lines() {
    if line.is_blank() { continue }
    row = json_row(line, index + 1, edit sheet.headings) catch _ {
      problems.push(Problem { line: index + 1, message: "This isn't a whole JSON object." })
      continue
    }

    sheet.rows.push(row)
  }

  sheet
}

fn json_row(text: Str, line: Size, edit headings: Map<Text, Text>) -> Row {
  var row = Row { line }
  document = json.parse(text)
  for member in document.root().entries() {
    (name, value) = (plain_name(member.name), member.value)
    if not headings.has(name) {
      headings[name] = if name.is_empty() { `""` } else { member.name.trim() }
    }

    if not value.has_value() { continue }
    if row.cells.has(name) { row.faults[name] = named_twice(name) }
    if value.value() is not :text(_) | :number(_) {
      row.faults[name] = "Its {name} isn't text or a number."
    }

    row.cells[name] = if value.as_text() is some(cell) { cell.trim() } else { value.json() }
  }

  row
}
