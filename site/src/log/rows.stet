// Splits pasted text into rows of named cells. It may be CSV, TSV or a JSON object on each line.
import csv
import json
import ./cells { plain_name }
import ./columns { Row, Sheet, missing_from }

pub data Problem { line: Size, message: Text }

pub fn sheet_in(text: Str, edit problems: List<Problem>) -> Sheet {
  start = text.trim()
  if start.starts_with("[") {
    problems.push(Problem {
      line: 1,
      message: "This is a JSON array. Put one event on each line, as jq -c '.[]' does.",
    })

    return Sheet {}
  }

  var sheet = if start.starts_with("\{") {
    json_sheet(text, edit problems)
  } else {
    csv_sheet(text, edit problems) catch e {
      problems.push(Problem { line: e.line, message: "This isn't CSV: {e.kind.message()}." })
      Sheet {}
    }
  }

  sheet.distrust_stand_ins()
  sheet
}

fn csv_sheet(text: Str, edit problems: List<Problem>) -> Sheet {
  var reader = csv.reader(text, csv.guess_separator(text))
  if not reader.next() { return Sheet {} }
  header = reader.row.map(plain_name)
  if header_fault(header) is some(message) {
    problems.push(Problem { line: reader.line, message })
    return Sheet {}
  }

  var sheet = Sheet {}
  for position, name in header {
    if not name.is_empty() { sheet.headings[name] = reader.row[position].trim() }
  }

  while reader.next() {
    if reader.row.all(cell => cell.is_blank()) { continue }
    if reader.row.size > header.size {
      problems.push(Problem { line: reader.line, message: "It has more cells than the header." })
      continue
    }

    var cells = Map<Text, Text>()
    for position, cell in reader.row {
      cells[header[position]] = cell.trim()

      // A comma at the end of each line isn't worth a mention, so this waits for a value.
      if header[position].is_empty() and not cell.is_blank() { sheet.unheaded.add(position + 1) }
    }

    sheet.rows.push(Row { line: reader.line, cells })
  }

  sheet
}

fn header_fault(header: [Text]) -> Text? {
  missing = missing_from(header).map(column => "{column.title()}")
  if not missing.is_empty() {
    return "The first line has to name the columns, and it lacks {missing.join(", ")}."
  }

  repeated =
    try header.first_where(name => not name.is_empty() and header.count(it => it == name) > 1)
  named_twice(repeated)
}

fn named_twice(name: Str) -> Text { "Two columns are called {name}." }

fn json_sheet(text: Str, edit problems: List<Problem>) -> Sheet {
  var sheet = Sheet {}
  for index, line in text.lines() {
    if line.is_blank() { continue }
    row = json_row(line, index + 1, edit sheet.headings) catch _ {
      problems.push(Problem { line: index + 1, message: "This isn't a whole JSON object." })
      continue
    }

    sheet.rows.push(row)
  }

  sheet
}

fn json_row(text: Str, line: Size, edit headings: Map<Text, Text>) -> Row {
  var row = Row { line }
  document = json.parse(text)
  for member in document.root().entries() {
    (name, value) = (plain_name(member.name), member.value)
    if not headings.has(name) { headings[name] = member.name.trim() }
    if not value.has_value() { continue }
    if row.cells.has(name) { row.faults[name] = named_twice(name) }
    if value.value() is not :text(_) | :number(_) {
      row.faults[name] = "Its {name} isn't text or a number."
    }

    row.cells[name] = if value.as_text() is some(cell) { cell.trim() } else { value.json() }
  }

  row
}
