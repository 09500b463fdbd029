// Reads logs, schedules and listings from CSV. Columns are found by name, and others than these are
// ignored.

pub module

import csv
import ./calendar { Period, Stretch }
import ./listings
import ./names { Episode, Name }
import ./transmissions { Transmission }

// The required columns. A log has to say what was interrupted, or a misspelled heading would cost
// runs unnoticed.
const log_columns: [Str] = ["series", "episode", "channel", "start", "end", "interrupted"]
const schedule_columns: [Str] = ["series", "episode", "channel", "start", "end"]
const listing_columns: [Str] = ["series", "episode", "opens", "closes"]

// The two kinds of file whose rows are transmissions.
pub table Kind | columns: [Str] {
  log          | log_columns
  schedule     | schedule_columns
}

// A Finnish spreadsheet separates its cells with semicolons.
const separators: [csv.Separator] = [',', ';', '\t', '|']

pub data BadLine { line: Int, problem: Text }

BadLine is Shown {
  fn text(self) -> Text { "line {@line}: {@problem}" }
}

// Each transmission's reference is `source` and its line, as in log.csv:2.
pub fn parse(text: Str, kind: Kind, source: Str) -> List<Transmission>
    fails BadLine | csv.ParseError {
  read_rows(text, kind.columns, row => read_transmission(row, source))
}

// Returns the rows in the order of their lines, with references as in `parse`.
pub fn parse_listing(text: Str, source: Str) -> List<listings.Row> fails BadLine | csv.ParseError {
  read_rows(text, listing_columns, row => read_listed(row, source))
}

fn read_rows<T: Owned>(
  text: Str,
  columns: [Str],
  read_row: fn(csv.Reader) -> T fails BadLine,
) -> List<T> {
  var reader = csv.named_reader(text, separator_of(text, columns))
  reader.rename_columns(column_name)
  for column in columns {
    if not reader.names.any(heading => heading == column) {
      fail BadLine { line: 1, problem: "there's no column called {column}" }
    }
  }

  var found = List<T>()
  while reader.next() {
    // A spreadsheet writes an empty row as just its separators.
    if not reader.row.all(each => each.is_blank()) { found.push(read_row(reader)) }
  }

  found
}

// Returns the one under which the heading row has the most of these columns, and then the most
// cells. Only counting cells would be misled by a heading that has commas of its own.
fn separator_of(text: Str, columns: [Str]) -> csv.Separator {
  fits = separators.filter_map(separator => {
    var reader = csv.reader(text, separator)
    _ = reader.next() catch _ { return none }
    headings = reader.row.map(heading => column_name(heading))
    found = columns.count(column => headings.any(heading => heading == column))
    (separator, (found, headings.size))
  })

  // If none fits, the row is malformed, and the guess only chooses how that's reported.
  fits.max_by(fit => fit.1)?.0 else csv.guess_separator(text)
}

fn column_name(heading: Str) -> Text { heading.trim().lower_ascii() }

fn read_transmission(row: csv.Reader, source: Str) -> Transmission {
  Transmission {
    reference: reference_to(row, source),
    episode: episode_in(row),
    channel: name_in(row, "channel"),
    on_air: Period.between(time_in(row, "start"), time_in(row, "end"))
      else fail bad_cell(row, "end", "has to be after start"),
    is_interrupted: is_interrupted(row),
    license: license_in(row),
  }
}

fn read_listed(row: csv.Reader, source: Str) -> listings.Row {
  listings.Row {
    reference: reference_to(row, source),
    episode: episode_in(row),
    online: Stretch.between(time_in(row, "opens"), time_or_none_in(row, "closes"))
      else fail bad_cell(row, "closes", "has to be after opens"),
    license: license_in(row),
  }
}

fn reference_to(row: csv.Reader, source: Str) -> Text { "{source}:{row.line}" }

fn episode_in(row: csv.Reader) -> Episode {
  Episode { series: name_in(row, "series"), name: name_in(row, "episode") }
}

fn license_in(row: csv.Reader) -> Name? { Name.read(row.get("license") else "") }

fn name_in(row: csv.Reader, column: Str) -> Name {
  Name.read(cell(row, column)) else fail bad_cell(row, column, "can't be blank")
}

fn time_in(row: csv.Reader, column: Str) -> Moment {
  calendar.parse_time(cell(row, column)) catch problem {
    fail bad_cell(row, column, problem.message)
  }
}

fn time_or_none_in(row: csv.Reader, column: Str) -> Moment? {
  if cell(row, column).is_empty() { none } else { time_in(row, column) }
}

fn is_interrupted(row: csv.Reader) -> Bool {
  answer = row.get("interrupted") else return false
  match answer.trim().lower_ascii() {
    "yes" => true
    "no" | "" => false
    else => fail bad_cell(row, "interrupted", "has to be yes, no or empty")
  }
}

fn cell(row: csv.Reader, column: Str) -> Text {
  (row.get(column) else panic("the headings were checked")).trim()
}

fn bad_cell(row: csv.Reader, column: Str, problem: Str) -> BadLine {
  BadLine { line: row.line, problem: "{column} {problem}" }
}
