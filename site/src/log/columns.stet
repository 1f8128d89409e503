// Which of a row's cells is read for each column, and so which headings are ignored. All of that is
// decided here, and `Row.sources` has the rule.
import ./cells
import ../rules/subscription { Kind }

pub type Need = required | optional | corrections_only

// A column may go by any of its names. A stand-in is a lesser name, with other possible meanings.
pub table Column | names: [Str]           | stand_ins: [Str]                     | need: Need {
  id             | ["id", "event_id"]     | []                                   | :required
  time           | time_names             | []                                   | :required
  account        | account_names          | ["customer", "customer_id"]          | :required
  event_type     | ["type", "event_type"] | ["kind"]                             | :required
  outcome        | ["result", "outcome"]  | ["status"]                           | :required
  plan           | ["plan"]               | []                                   | :optional
  seats          | ["seats"]              | ["quantity"]                         | :optional
  paid_through   | ["paid_through"]       | ["period_end", "current_period_end"] | :optional
  processed_at   | ["processed_at"]       | []                                   | :optional
  state          | ["state"]              | []                                   | :corrections_only
}

const time_names: [Str] = ["time", "occurred_at", "timestamp", "created_at", "created"]
const account_names: [Str] = ["account", "account_id", "subscription", "subscription_id"]

pub fn Column.title(self) -> Str { @names[0] }

fn Column.goes_by(self, name: Str) -> Bool { @names.has(name) or @stand_ins.has(name) }

// `kind` is none for a line whose type isn't known.
pub fn Column.is_read_for(self, kind: Kind?) -> Bool {
  @need is not :corrections_only or kind is some(:corrected)
}

// The required columns that go by none of these names.
pub fn missing_from(header: [Text]) -> List<Column> {
  Column.all.filter(column => column.need is :required and not header.any(it => column.goes_by(it)))
}

// One line of a log. Its cells go by their plain names.
pub data Row {
  line: Size,
  cells: Map<Text, Text> = Map(),
  // Why a cell can't be trusted. That only matters if it's read.
  faults: Map<Text, Text> = Map(),
}

// The names of the cells that this row is read by for a column: those that have the column's own
// names, or its stand-ins if there are none of those.
fn Row.sources(self, column: Column) -> List<Str> {
  own = @among(column.names)
  if own.is_empty() { @among(column.stand_ins) } else { own }
}

fn Row.among(self, names: [Str]) -> List<Str> { names.filter(name => @cells.has(name)) }

fn Row.has_value(self, name: Str) -> Bool { @cells.get(name) is some(cell) and not cell.is_empty() }

fn Row.contradicts(self, other: Str, name: Str) -> Bool {
  @has_value(other) and @cells[other] != @cells[name]
}

// Reading a cell would take a guess, and a wrong one could hide a success or a cancellation.
pub data Unclear { message: Text }

// The first source gives the value, and the others have to agree. A blank is the same as no cell.
pub fn Row.get(self, column: Column) -> Text? {
  names = @sources(column)
  name = try names.first()
  if @faults.get(name) is some(message) { fail Unclear { message } }
  if names.first_where(other => @contradicts(other, name)) is some(rival) {
    fail Unclear {
      message: "Either {name} or {rival} could be the {column.title()}. Rename the one that isn't.",
    }
  }

  if @has_value(name) { @cells[name] } else { none }
}

fn Row.kind(self) -> Kind? { cells.kind(@cells[try @sources(:event_type).first()]) }

pub data Sheet {
  rows: List<Row> = [],
  // Each column or JSON key as it's first written, by its plain name.
  headings: Map<Text, Text> = Map(),
  // The columns that have a value but no heading, counted from 1.
  unheaded: Set<Int> = Set(),
}

// Once any line shows that a stand-in means something else, it can't stand in on another.
pub fn Sheet.distrust_stand_ins(edit self) {
  var faults = Map<Text, Text>()
  for row in @rows {
    for column in Column.all {
      name = row.among(column.names).first() else continue
      for stand_in in column.stand_ins {
        if faults.has(stand_in) or not row.contradicts(stand_in, name) { continue }
        faults[stand_in] = "It has {stand_in} but no {name}, which line {row.line} goes by."
      }
    }
  }

  for edit row in @rows {
    for name, fault in faults { row.faults[name] = fault }
  }
}

// What to call each column or JSON key that isn't read. `is_usable` is whether the log can be read.
pub fn Sheet.ignored(self, is_usable: Bool) -> List<Text> {
  headings = @headings.filter((name, _) => @ignores(name, is_usable)).values()
  headings.map(heading => if heading.is_empty() { `""` } else { heading })
    + @unheaded.keys().map(number => "column {number}")
}

fn Sheet.ignores(self, name: Str, is_usable: Bool) -> Bool {
  column = Column.all.first_where(it => it.goes_by(name)) else return true
  if column.stand_ins.has(name) { return @always_gives_way(column, name) }

  // Until every line can be read, there's no telling which are corrections.
  column.need is :corrections_only and is_usable and @has_only_unread_values(column, name)
}

fn Sheet.always_gives_way(self, column: Column, stand_in: Str) -> Bool {
  column.names.any(name => @headings.has(name))
    and not @rows.any(row => row.sources(column).has(stand_in) and not row.faults.has(stand_in))
}

fn Sheet.has_only_unread_values(self, column: Column, name: Str) -> Bool {
  @rows.any(row => row.has_value(name))
    and not @rows.any(row => row.has_value(name) and column.is_read_for(row.kind()))
}
