// The `runs` command, which reads the files, calls the library and prints a report.
import cli
import csv
import io
import scan
import system
import time { Date }
import ./calendar
import ./contract_files
import ./ledgers { Ledger }
import ./licenses { License }
import ./listings
import ./log_files
import ./reports
import ./schedules { Forecast }
import ./transmissions { Transmission }

// Counts the runs that a transmission log (CSV) has used under program licenses (JSON).
data Options { command: Command }

type Command =
  | left(contracts: cli.File, log: cli.File, LeftOptions)  // list the runs left for each episode
  | log(contracts: cli.File, log: cli.File)  // show how each transmission was counted
  | streaming(contracts: cli.File, log: cli.File, Planning)  // list the streaming periods
  | check(contracts: cli.File, log: cli.File, schedule: cli.File)  // test a schedule for breaches
  // test what's online for breaches
  | online(contracts: cli.File, log: cli.File, listing: cli.File, Planning)

data LeftOptions {
  today: Date?,  // the day by which unused runs have lapsed (default: today in Finland)
}

data Planning {
  schedule: cli.File?,  // go by the periods that there would be once this schedule had aired
}

Options is cli.Cli { command as "COMMAND" }
LeftOptions is cli.Cli { today as "--today DATE" }
Planning is cli.Cli { schedule as "--schedule SCHEDULE" }

data Report { text: Text, has_breach: Bool }
data BadFile { name: Text, problem: Text }

BadFile is Shown {
  fn text(self) -> Text { "{@name}: {@problem}" }
}

fn read_contracts(file: cli.File) -> List<License> {
  text = io.read_text(file.path())
  contract_files.parse(text) catch e {
    problem = if e.cause is :not_json and e.offset is some(offset) {
      "line {scan.position(text, offset).line}: this isn't valid JSON"
    } else {
      "{e}"
    }

    fail BadFile { name: file.text(), problem }
  }
}

// `parse` is given the file's text and its name.
fn read_csv<T: Owned>(
  file: cli.File,
  parse: fn(Str, Str) -> T fails log_files.BadLine | csv.ParseError,
) -> T {
  text = io.read_text(file.path())
  parse(text, file.text()) catch e { fail BadFile { name: file.text(), problem: "{e}" } }
}

fn read_transmissions(file: cli.File, kind: log_files.Kind) -> List<Transmission> {
  read_csv(file, (text, name) => log_files.parse(text, kind, name))
}

fn read_ledger(contracts: cli.File, log: cli.File) -> Ledger {
  ledgers.fold(read_contracts(contracts), read_transmissions(log, :log))
}

fn read_forecast(contracts: cli.File, log: cli.File, schedule: cli.File) -> Forecast {
  schedules.check(
    read_contracts(contracts),
    read_transmissions(log, :log),
    read_transmissions(schedule, :schedule),
  )
}

fn read_planned_ledger(contracts: cli.File, log: cli.File, planning: Planning) -> Ledger {
  schedule = planning.schedule else return read_ledger(contracts, log)
  read_forecast(contracts, log, schedule).ledger
}

fn run(command: Command) -> Report {
  match command {
    :left(contracts, log, options) => {
      ledger = read_ledger(contracts, log)
      today = options.today else calendar.date_of(Clock.now())
      Report {
        text: reports.runs_left(ledger, today),
        has_breach: not ledger.unlicensed.is_empty(),
      }
    }
    :log(contracts, log) => {
      ledger = read_ledger(contracts, log)
      Report { text: reports.log(ledger), has_breach: not ledger.unlicensed.is_empty() }
    }
    :streaming(contracts, log, planning) => Report {
      text: reports.streaming_periods(read_planned_ledger(contracts, log, planning)),
      has_breach: false,
    }
    :check(contracts, log, schedule) => {
      forecast = read_forecast(contracts, log, schedule)
      Report {
        text: reports.breaches(forecast.breaches),
        has_breach: not forecast.breaches.is_empty(),
      }
    }
    :online(contracts, log, listing, planning) => {
      ledger = read_planned_ledger(contracts, log, planning)
      breaches = listings.check(ledger, read_csv(listing, log_files.parse_listing))
      Report { text: reports.online_breaches(breaches), has_breach: not breaches.is_empty() }
    }
  }
}

// Prints the message on standard error, with any control characters escaped, and returns the code.
fn report_error(exit_code: u8, message: Str) -> u8 {
  io.report(exit_code, "runs: {system.unquoted_line(message)}")
}

fn main() -> u8 {
  options = cli.read<Options>("runs", reject_repeats: true) catch e { return cli.report(e) }
  report = run(options.command) catch e { return report_error(2, "{e}") }
  io.with_stdout(add => add(report.text)) catch e {
    return report_error(3, "the output is incomplete: {e}")
  }

  if report.has_breach { 1 } else { 0 }
}
