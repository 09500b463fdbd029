// The same cells get the same answer, whatever is between them.
import csv
import random { Rng }
import ./log_files

const separators: List<csv.Separator> = [',', ';', '\t', '|']

const usual_cells: List<(Text, Text)> = [
  ("series", "Yö, päivä; ilta"),
  ("Episode", "1"),
  (" channel", "TV1|HD"),
  ("start", "2027-01-04 21:00"),
  ("end", "2027-01-04 22:00"),
  ("interrupted", ""),
  ("opens", "2027-01-04 21:00"),
  ("closes", ""),
]

// It may have many more of one separator than the row has cells, on one line or on several.
fn draw_note(edit rng: Rng) -> Text {
  mark = Char(separators[rng.below(4)])
  pieces: List<Text> = ["{mark}", "{mark} Anna", "{mark}end{mark}", ", Eeva", "; Matti", "\n", "\""]
  kinds = rng.between(1, pieces.size)
  List.filled_by(Size(rng.below(20)), _ => pieces[rng.below(kinds)]).join("")
}

// The first row has the headings, of which some are the desk's own.
fn draw_cells(edit rng: Rng, take columns: List<(Text, Text)>) -> List<List<Text>> {
  for number in 0..rng.below(3) { columns.push(("note {number}{draw_note(edit rng)}", "")) }
  rng.shuffle(edit columns)
  var rows: List<List<Text>> = [columns.map(column => column.0)]
  for _ in 0..rng.below(4) {
    rows.push(columns.map(((heading, cell)) => if heading.starts_with("note") {
      draw_note(edit rng)
    } else {
      cell
    }))
  }

  rows
}

fn written(rows: [List<Text>], separator: csv.Separator) -> Text {
  var writer = csv.Writer.for_programs(separator)
  for row in rows { writer.write_row(row) }
  writer.take_text()
}

// What it's read as, or why it's refused, as a log, as a schedule and as a listing.
fn answers(text: Str) -> List<Text> {
  read = log_files.Kind.all.map(kind => "{log_files.parse(text, kind, "file")}" catch e { "{e}" })
  read + ["{log_files.parse_listing(text, "file")}" catch e { "{e}" }]
}

test "a good file is read with any separator, whatever its notes and headings" (seed: Int) {
  var rng = random.new(seed)
  rows = draw_cells(edit rng, usual_cells)
  expect log_files.parse(written(rows, ','), :log, "file").size == rows.size - 1
  for separator in separators {
    expect answers(written(rows, separator)) == answers(written(rows, ','))
  }
}

test "a file that lacks columns is refused in the same words with any separator" (seed: Int) {
  var rng = random.new(seed)
  rows = draw_cells(edit rng, usual_cells.filter(_ => rng.chance(0.8)))
  for separator in separators {
    expect answers(written(rows, separator)) == answers(written(rows, ','))
  }
}
