// Fractions of a second are dropped, so what's printed is what's judged. These tests use the
// model's drawn cases, but not its answers.
import random { Rng }
import ./ledgers
import ./listings
import ./log_files
import ./model/draws { draw_case, draw_sparse_case }
import ./model/inputs { licenses_from }
import ./model/model_clock
import ./model/rules { Row }
import ./reports
import ./samples { one_of }
import ./streaming

// Gives the time some seconds, and often a fraction of one. Returns it with and without that.
fn draw_seconds(edit rng: Rng, minute: Int, seconds: Int) -> (Text, Text) {
  text = model_clock.time_text(minute)
  fraction = ["", ".040", ".5", ".123456", ".999999999"][rng.below(5)]
  whole = "{text[..16]}:{seconds.zero_pad(2)}"
  ("{whole}{fraction}{text[16..]}", "{whole}{text[16..]}")
}

// Returns a log whose times have fractions, and the same log without them.
fn draw_fractions(edit rng: Rng, rows: [Row]) -> (Text, Text) {
  var exact = "series,episode,channel,start,end,interrupted\n", whole = exact
  seconds = one_of(edit rng, [0, 7, 59])
  for row in rows {
    start = draw_seconds(edit rng, row.start, seconds)
    end = draw_seconds(edit rng, row.end, seconds)
    names = "Series {row.series},{row.episode},TV{row.channel}"
    mark = if row.is_cut { "yes" } else { "" }
    exact.add("{names},{start.0},{end.0},{mark}\n")
    whole.add("{names},{start.1},{end.1},{mark}\n")
  }

  (exact, whole)
}

test "a log is read the same without its fractions of a second" (seed: Int) {
  var rng = random.new(seed)
  case = draw_case(edit rng, :files)
  (exact, whole) = draw_fractions(edit rng, case.rows)
  expect log_files.parse(exact, :log, "log") == log_files.parse(whole, :log, "log")
}

// The report's columns are at least two spaces apart, and it has a listing's headings.
fn copied_as_csv(report: Str) -> Text {
  report.lines()
    .map(line => line.split_text("  ").filter(cell => not cell.is_blank()).join(","))
    .join("\n")
}

test "a listing that copies the printed periods has no breaches" (seed: Int) {
  var rng = random.new(seed)
  for case in [draw_case(edit rng, :files), draw_sparse_case(edit rng, :files)] {
    log = log_files.parse(draw_fractions(edit rng, case.rows).0, :log, "log")
    ledger = ledgers.fold(licenses_from(:files, case.deals), log)
    listing = log_files.parse_listing(copied_as_csv(reports.streaming_periods(ledger)), "copy")
    expect listing.size == ledger.all_accounts().sum(account => streaming.periods(account).size)
    expect listings.check(ledger, listing).is_empty()
  }
}
