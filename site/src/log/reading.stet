// Reads a pasted log into deliveries, and says what's wrong with each line that it can't read.
import ./cells
import ./columns { Column, Row, Unclear }
import ./rows { Problem, sheet_in }
import ../rules/correction_ids { account_closed_by, is_substitute_id }
import ../rules/events { Delivery }
import ../rules/subscription { Change, Kind, Patch, Seats, Status }

pub data Reading {
  deliveries: List<Delivery> = [],
  problems: List<Problem> = [],
  // How many lines there are of each type that the page doesn't know.
  unknown_types: Map<Text, Int> = Map(),
  // The ids on those lines.
  left_out_ids: List<Text> = [],
  // The columns or JSON keys that aren't read, each as it's first written.
  ignored: List<Text> = [],
  // Whether the deliveries are in the reverse of the order of their lines.
  is_turned_round: Bool = false,
}

// A line that's skipped could be the one success or cancellation that matters, so one that can't
// be read holds up the whole log.
pub fn Reading.is_usable(self) -> Bool { @problems.is_empty() and not @deliveries.is_empty() }

data Unreadable { message: Text }

// What every line with one id has to agree on. Both are none for a type that isn't known.
data Content { account: Text?, change: Change? }

// A saved log may be older than closing corrections, and so have their ids for other things.
pub fn read_log(text: Str, is_saved: Bool = false) -> Reading {
  var reading = Reading {}, first_lines = Map<Text, (Size, Content)>()
  var reported = Set<Text>()
  sheet = sheet_in(text, edit reading.problems)
  for row in sheet.rows {
    reading.add(row, is_saved, edit first_lines) catch e {
      match e {
        Unreadable(it) => reading.problems.push(Problem { line: row.line, message: it.message })
        // It's about a whole column, so once is enough.
        Unclear(it) => if not reported.has(it.message) {
          reported.add(it.message)
          reading.problems.push(Problem { line: row.line, message: it.message })
        }
      }
    }
  }

  reading.problems.sort_by(problem => problem.line)
  reading.ignored = sheet.ignored(reading.is_usable())
  reading.is_turned_round = is_newest_first(reading.deliveries)
  if reading.is_turned_round { reading.deliveries.reverse() }
  reading
}

fn Reading.add(edit self, row: Row, is_saved: Bool, edit first_lines: Map<Text, (Size, Content)>) {
  (id, type_name) = (required(row, :id), required(row, :event_type))
  kind = cells.kind(type_name)

  // Left out, it would be sent again under the same id. As the customer's doing, it'd count twice.
  if kind is not some(:corrected)
      and (is_substitute_id(id) or not is_saved and is_closing(row, id)) {
    fail Unreadable { message: "{id} is an earlier correction, so give it the type corrected." }
  }

  delivery: Delivery? = if kind is some(known) { delivery_in(row, id, known) } else { none }
  content = Content { account: delivery?.account, change: delivery?.change }
  (first_line, first_content) = first_lines.get_or_insert(id, (row.line, content))
  if content != first_content {
    fail Unreadable { message: "Line {first_line} has a different event with the same id, {id}." }
  }

  if delivery is some(known) {
    @deliveries.push(known)
  } else {
    @unknown_types.get_or_insert(type_name, 0) += 1
    @left_out_ids.push(id)
  }
}

fn is_closing(row: Row, id: Str) -> Bool {
  account_closed_by(id) is some(account) and row.get(:account) == account
}

fn delivery_in(row: Row, id: Str, kind: Kind) -> Delivery {
  a_time = "a time such as 2027-01-04T09:30:00Z"
  happened = optional(row, :time, a_time, cells.moment) else fail missing(:time)
  Delivery {
    id,
    account: required(row, :account),
    happened,
    is_date_only: cells.is_date_only(required(row, :time)),
    processed: optional(row, :processed_at, a_time, cells.moment) else happened,
    has_processed_at: row.get(:processed_at) is not none,
    change: change_in(row, kind),
    has_succeeded: optional(row, :outcome, "ok or failed", cells.has_succeeded)
      else fail missing(:outcome),
  }
}

table essential_column(kind: Kind) -> Column? {
  :upgraded or :downgraded => Column.plan
  :seats_changed           => Column.seats
  :renewed                 => Column.paid_through
  else                     => none
}

fn change_in(row: Row, kind: Kind) -> Change {
  if essential_column(kind) is some(column) and row.get(column) is none { fail missing(column) }
  patch = Patch {
    status: if Column.state.is_read_for(kind) {
      optional(row, :state, "active, past_due or canceled", it => Status.from_name(it))
    } else {
      none
    },
    plan: row.get(:plan),
    seats: optional(row, :seats, "a number such as 5, +2 or -1", cells.seats) else Seats.shift(0),
    paid_through: optional(row, :paid_through, "a date such as 2027-02-04", cells.date),
  }

  Change { kind, patch }
}

fn missing(column: Column) -> Unreadable { Unreadable { message: "It has no {column.title()}." } }

fn required(row: Row, column: Column) -> Text { row.get(column) else fail missing(column) }

fn optional<T: Owned>(row: Row, column: Column, expected: Str, parse: fn(Str) -> T?) -> T? {
  text = try row.get(column)
  value = parse(text) else fail Unreadable {
    message: "“{text.first_bytes(40)}” in {column.title()} isn't {expected}.",
  }

  value
}

// The order of the lines settles ties, so a log that runs backward has to be turned round. It may
// be grouped by account, and sorted by either time, so the order between accounts says nothing.
fn is_newest_first(deliveries: [Delivery]) -> Bool {
  disorder(deliveries) > disorder(deliveries.reversed())
}

// How often time would run backward within an account, if these lines were oldest first.
// A retry that only repeats its event's time is out of order by nature, so it's left out.
fn disorder(deliveries: [Delivery]) -> Int {
  var seen = Set<(Text, Moment)>(), lines = List<Delivery>()
  for line in deliveries {
    if not line.has_processed_at {
      if seen.has((line.id, line.happened)) { continue }
      seen.add((line.id, line.happened))
    }

    lines.push(line)
  }

  accounts = lines.group_by(line => line.account).values()
  happened = steps_back(accounts, line => line.happened)
  processed = steps_back(accounts, line => line.processed)
  min(happened, processed)
}

fn steps_back(runs: [List<Delivery>], time_of: fn(Delivery) -> Moment) -> Int {
  var steps = 0
  for run in runs {
    for next in 1..run.size {
      if time_of(run[next - 1]) > time_of(run[next]) { steps += 1 }
    }
  }

  steps
}
