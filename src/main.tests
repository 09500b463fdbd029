// These tests run the real main on a simulated machine, with the files in example/.
import json { Json }
import tasks
import server/scenarios { CommandResult, run_command, start_command, write_file }

const contracts_json: Str = embed "../example/contracts.json"
const log_csv: Str = embed "../example/log.csv"
const schedule_csv: Str = embed "../example/schedule.csv"
const online_csv: Str = embed "../example/online.csv"

// The machine starts with the files in example/, and a test writes over those that it needs to.
fn with_tool(scene: fn()) {
  files = [
    ("contracts.json", contracts_json),
    ("log.csv", log_csv),
    ("schedule.csv", schedule_csv),
    ("online.csv", online_csv),
  ]
  scenarios.run(main, autostart: false, files: files.map(x => (x.0, x.1.bytes)), scene)
}

// A contract as the desk enters it. A clause that's none is left out of the file.
data Contract is Json {
  id: Text = "A",
  series: Text = "Jäätie",
  episodes: List<Int> = [1, 2],
  channels: List<Text> = ["TV1", "TV2"],
  first_day: Text = "2027-01-01",
  last_day: Text = "2027-12-31",
  runs: Int,
  free_repeats: Repeats? = none,
  simulcast: Text? = none,
  simulcast_within_minutes: Int? = none,
  streaming: Streaming? = none,
}

data Repeats { count: Int, within_hours: Int }
data Streaming { days: Int, opened_by: Text? = none, take_down_hours: Int? = none }

const end_of_june: Str = "2027-06-30"
const one_repeat: Repeats = Repeats { count: 1, within_hours: 48 }
const thirty_days: Streaming = Streaming { days: 30 }

fn write_contracts(contracts: [Contract]) { write_file("contracts.json", json.encode(contracts)) }

// These three put the required headings above the rows, followed by any `extra` ones.
fn write_log(rows: Str, extra: [Str] = []) {
  write_csv("log.csv", "series,episode,channel,start,end,interrupted", extra, rows)
}

fn write_schedule(rows: Str, extra: [Str] = [], name: Str = "schedule.csv") {
  write_csv(name, "series,episode,channel,start,end", extra, rows)
}

fn write_listing(rows: Str, extra: [Str] = []) {
  write_csv("online.csv", "series,episode,opens,closes", extra, rows)
}

fn write_csv(name: Str, required: Str, extra: [Str], rows: Str) {
  write_file(name, "{required}{extra.map(heading => ",{heading}").join("")}\n{rows}")
}

fn refused(message: Str) -> CommandResult {
  CommandResult { exit_code: 2, stderr: "runs: {message}\n" }
}

test "left lists the runs left, and then what was unlicensed" with scenarios {
  stdout = """
    series  episode  license  last day    runs  used  left  lapsed
    Jäätie  1        L-101    2027-06-30     2     2     0       0
    Jäätie  2        L-101    2027-06-30     2     1     1       0
    Jäätie  3        L-101    2027-06-30     2     0     2       0

    1 unlicensed:
    row        start             channel  series  episode  reason
    log.csv:7  2027-01-18 21:00  Teema    Jäätie  3        not a licensed channel

    """
  with_tool(() => {
    expect run_command("left contracts.json log.csv --today 2027-06-30")
      == CommandResult { exit_code: 1, stdout }
  })
}

test "unused runs lapse on the day after the license's last" with scenarios {
  stdout = """
    series  episode  license  last day    runs  used  left  lapsed
    Jäätie  1        L-101    2027-06-30     2     1     0       1
    Jäätie  2        L-101    2027-06-30     2     0     0       2
    Jäätie  3        L-101    2027-06-30     2     0     0       2

    """
  with_tool(() => {
    write_file("short.csv", log_csv.lines()[..3].join("\n"))
    expect run_command("left contracts.json short.csv --today 2027-07-01")
      == CommandResult { stdout }
  })
}

test "log shows how each transmission was counted" with scenarios {
  stdout = """
    row        start             channel  series  episode  counted as
    log.csv:2  2027-01-04 21:00  TV1      Jäätie  1        L-101 run 1: new run
    log.csv:3  2027-01-04 21:45  TV1      Jäätie  1        L-101 run 1: resumed
    log.csv:4  2027-01-06 14:00  TV2      Jäätie  1        L-101 run 1: free repeat
    log.csv:5  2027-01-11 21:00  TV1      Jäätie  2        L-101 run 1: new run
    log.csv:6  2027-01-11 21:00  TV2      Jäätie  2        L-101 run 1: simulcast
    log.csv:7  2027-01-18 21:00  Teema    Jäätie  3        UNLICENSED: not a licensed channel
    log.csv:8  2027-06-20 21:00  TV1      Jäätie  1        L-101 run 2: new run

    """
  with_tool(() => {
    expect run_command("log contracts.json log.csv") == CommandResult { exit_code: 1, stdout }
  })
}

test "streaming lists the periods, up to the license's end" with scenarios {
  stdout = """
    series  episode  license  opens             closes
    Jäätie  1        L-101    2027-01-04 21:00  2027-02-05 14:00
    Jäätie  1        L-101    2027-06-20 21:00  2027-07-01 00:00
    Jäätie  2        L-101    2027-01-11 21:00  2027-02-10 21:00

    """
  with_tool(() => {
    expect run_command("streaming contracts.json log.csv") == CommandResult { stdout }
  })
}

test "check lists a schedule's breaches, and passes one that has none" with scenarios {
  stdout = """
    2 breaches:
    row             start             channel  series  episode  reason
    schedule.csv:3  2027-06-23 14:00  TV2      Jäätie  1        no runs left
    schedule.csv:5  2027-06-30 23:30  TV1      Jäätie  3        outside the license's dates

    """
  with_tool(() => {
    expect run_command("check contracts.json log.csv schedule.csv")
      == CommandResult { exit_code: 1, stdout }

    write_file("short.csv", schedule_csv.lines()[..2].join("\n"))
    expect run_command("check contracts.json log.csv short.csv")
      == CommandResult { stdout: "no breaches\n" }
  })
}

test "bad input is refused with its place, and no report" with scenarios {
  with_tool(() => {
    write_file("broken.json", contracts_json.replace(`"runs": 2,`, `"runs" 2,`))
    write_file("late.csv", log_csv.replace("2027-01-06 14:00", "2027-10-31 03:30"))
    write_file("twice.json", contracts_json.replace("[1, 2, 3]", "[1, 2, 2]"))
    write_file("twice.csv", "{log_csv}{log_csv.lines()[1]}")

    expect run_command("log x log.csv") == refused(`"x": no such file or folder`)
    expect run_command("log broken.json log.csv")
      == refused("broken.json: line 9: this isn't valid JSON")
    expect run_command("log contracts.json late.csv") == refused(
      "late.csv: line 4: start came twice as the clocks went back, so add +03:00 (first) or +02:00 (second)"
    )
    expect run_command("log twice.json log.csv")
      == refused("license L-101 has Jäätie episode 2 twice")
    expect run_command("log contracts.json twice.csv") == refused(
      "twice.csv:2 and twice.csv:9 both have Jäätie episode 1 on TV1 at 2027-01-04 21:00"
    )
  })
}

test "each command needs a log that says what was interrupted" with scenarios {
  with_tool(() => {
    for command in ["left", "log", "streaming", "check"] {
      schedule = if command == "check" { " log.csv" } else { "" }
      expect run_command("{command} contracts.json schedule.csv{schedule}")
        == refused("schedule.csv: line 1: there's no column called interrupted")
    }
  })
}

fn write_catalog() {
  on_tv1 = Contract { series: "Sorjonen", episodes: [1], channels: ["TV1"], runs: 1 }
  log = """
    Sorjonen,1,TV1,2027-02-25 21:00,2027-02-25 22:00,
    Sorjonen,1,TV1,2027-02-26 21:00,2027-02-26 22:00,
    Karppi,1,TV1,2027-02-27 21:00,2027-02-27 22:00,
    """
  write_contracts([
    Contract {
      ..on_tv1,
      id: "C",
      episodes: [1, 2],
      last_day: "2027-03-01",
      streaming: Streaming { days: 7 },
    },
    Contract {
      ..on_tv1,
      id: "B",
      last_day: end_of_june,
      runs: 3,
      streaming: Streaming { days: 1 },
    },
    Contract { ..on_tv1, series: "karppi", runs: 2, streaming: Streaming { days: 2 } },
  ])
  write_log(log)
}

test "every license of every series is listed, by series" with scenarios {
  left = """
    series    episode  license  last day    runs  used  left  lapsed
    karppi    1        A        2027-12-31     2     1     1       0
    Sorjonen  1        C        2027-03-01     1     1     0       0
    Sorjonen  1        B        2027-06-30     3     1     2       0
    Sorjonen  2        C        2027-03-01     1     0     0       1

    """
  streamed = """
    series    episode  license  opens             closes
    karppi    1        A        2027-02-27 21:00  2027-03-01 21:00
    Sorjonen  1        C        2027-02-25 21:00  2027-03-02 00:00
    Sorjonen  1        B        2027-02-26 21:00  2027-02-27 21:00

    """
  with_tool(() => {
    write_catalog()
    expect run_command("left contracts.json log.csv --today 2027-03-02")
      == CommandResult { stdout: left }
    expect run_command("streaming contracts.json log.csv") == CommandResult { stdout: streamed }
    expect run_command("log contracts.json log.csv").exit_code == 0
  })
}

// The simulated clock starts on 2027-03-01, just after 11:00 in Finland.
test "without --today, runs lapse at midnight in Finland" with scenarios {
  left = "left contracts.json log.csv"
  with_tool(() => {
    write_catalog()
    scenarios.move_clock(12h + 30m)
    expect run_command(left) == run_command("{left} --today 2027-03-01")
    scenarios.move_clock(1h)
    expect run_command(left) == run_command("{left} --today 2027-03-02")
  })
}

// Changes one byte, or cuts the text off there.
fn damaged(text: Str, position: u16, new_byte: u8?) -> Text {
  var bytes = copy text.bytes
  index = Int(position) % bytes.size
  if new_byte is some(byte) { bytes[index] = byte } else { bytes.truncate(index) }
  bytes.utf8_lossy()
}

test "a damaged file gets a report or a refusal" (is_log: Bool, position: u16, new_byte: u8?) {
  contracts = if is_log {
    Text(contracts_json)
  } else {
    damaged(contracts_json, position, new_byte)
  }

  log = if is_log { damaged(log_csv, position, new_byte) } else { Text(log_csv) }
  tasks.isolated(limits: tasks.Limits { cpu: :total(1s), memory: 1 << 28 }, () => {
    rows = log_files.parse(log, :log, "log") catch _ { return }
    ledger = ledgers.fold(contract_files.parse(contracts), rows) catch _ { return }
    expect reports.log(ledger).lines().size == rows.size + 1
  })
}

test "a reader that goes away ends the tool with 141" with scenarios {
  with_tool(() => {
    process = start_command("log contracts.json log.csv")
    process.close_output()
    expect process.wait_for_exit(1m) == 141
  })
}

// Two licenses for one episode, of which A ends first.
const wide_a: Contract = Contract { episodes: [1], last_day: end_of_june, runs: 1 }
const narrow_a: Contract = Contract { ..wide_a, channels: ["TV1"] }
const wide_b: Contract = Contract { id: "B", episodes: [1], runs: 1 }
const narrow_b: Contract = Contract { ..wide_b, channels: ["TV1"] }

const wide_then_narrow: List<Contract> = [
  Contract { ..wide_a, streaming: Streaming { days: 7 } },
  Contract { ..narrow_b, streaming: thirty_days },
]

test "naming the license of an earlier row leaves the other's run for a later one" with scenarios {
  rows = """
    Jäätie,1,TV1,2027-01-04 21:00,2027-01-04 21:50,,B
    Jäätie,1,TV2,2027-03-01 21:00,2027-03-01 21:50,,
    """
  counted = """
    row        start             channel  series  episode  counted as
    log.csv:2  2027-01-04 21:00  TV1      Jäätie  1        B run 1: new run
    log.csv:3  2027-03-01 21:00  TV2      Jäätie  1        A run 1: new run

    """
  streamed = """
    series  episode  license  opens             closes
    Jäätie  1        A        2027-03-01 21:00  2027-03-08 21:00
    Jäätie  1        B        2027-01-04 21:00  2027-02-03 21:00

    """
  with_tool(() => {
    write_contracts(wide_then_narrow)
    write_log(rows, ["license"])
    expect run_command("log contracts.json log.csv") == CommandResult { stdout: counted }
    expect run_command("streaming contracts.json log.csv") == CommandResult { stdout: streamed }
  })
}

test "rows that name nothing join, resume and repeat a named row's airing" with scenarios {
  b = Contract { ..wide_b, simulcast: "one_run", free_repeats: one_repeat }
  rows = """
    Jäätie,1,TV1,2027-01-04 21:00,2027-01-04 21:20,yes,b
    Jäätie,1,TV2,2027-01-04 21:00,2027-01-04 21:50,,
    Jäätie,1,TV1,2027-01-04 21:45,2027-01-04 22:15,,
    Jäätie,1,TV1,2027-01-05 14:00,2027-01-05 14:50,,B
    Jäätie,1,TV1,2027-02-01 21:00,2027-02-01 21:50,,
    """
  stdout = """
    row        start             channel  series  episode  counted as
    log.csv:2  2027-01-04 21:00  TV1      Jäätie  1        B run 1: new run
    log.csv:3  2027-01-04 21:00  TV2      Jäätie  1        B run 1: simulcast
    log.csv:4  2027-01-04 21:45  TV1      Jäätie  1        B run 1: resumed
    log.csv:5  2027-01-05 14:00  TV1      Jäätie  1        B run 1: free repeat
    log.csv:6  2027-02-01 21:00  TV1      Jäätie  1        A run 1: new run

    """
  with_tool(() => {
    write_contracts([narrow_a, b])
    write_log(rows, ["license"])
    expect run_command("log contracts.json log.csv") == CommandResult { stdout }
  })
}

test "a named row that its license misses gets that license's reason" with scenarios {
  b = Contract { ..wide_b, episodes: [1, 2], runs: 5 }
  rows = """
    Jäätie,1,TV1,2027-01-04 21:00,2027-01-04 21:50,,
    Jäätie,1,TV1,2027-02-01 21:00,2027-02-01 21:50,,A
    Jäätie,1,TV2,2027-03-01 21:00,2027-03-01 21:50,,A
    Jäätie,2,TV1,2027-04-01 21:00,2027-04-01 21:50,,A
    Jäätie,1,TV1,2027-05-01 21:00,2027-05-01 21:50,,C
    Jäätie,1,TV1,2027-07-01 21:00,2027-07-01 21:50,,A
    """
  stdout = """
    series  episode  license  last day    runs  used  left  lapsed
    Jäätie  1        A        2027-06-30     1     1     0       0
    Jäätie  1        B        2027-12-31     5     0     5       0
    Jäätie  2        B        2027-12-31     5     0     5       0

    5 unlicensed:
    row        start             channel  series  episode  reason
    log.csv:3  2027-02-01 21:00  TV1      Jäätie  1        no runs left
    log.csv:4  2027-03-01 21:00  TV2      Jäätie  1        not a licensed channel
    log.csv:5  2027-04-01 21:00  TV1      Jäätie  2        no license of that name has this episode
    log.csv:6  2027-05-01 21:00  TV1      Jäätie  1        no license of that name has this episode
    log.csv:7  2027-07-01 21:00  TV1      Jäätie  1        outside the license's dates

    """
  with_tool(() => {
    write_contracts([narrow_a, b])
    write_log(rows, ["license"])
    expect run_command("left contracts.json log.csv --today 2027-08-01")
      == CommandResult { exit_code: 1, stdout }
  })
}

test "a named row doesn't take another license's free repeat" with scenarios {
  a = Contract { ..narrow_a, free_repeats: one_repeat }
  rows = """
    Jäätie,1,TV1,2027-01-04 21:00,2027-01-04 21:50,,
    Jäätie,1,TV1,2027-01-05 14:00,2027-01-05 14:50,,B
    Jäätie,1,TV1,2027-01-05 23:00,2027-01-05 23:50,,B
    Jäätie,1,TV1,2027-01-06 14:00,2027-01-06 14:50,,
    """
  stdout = """
    row        start             channel  series  episode  counted as
    log.csv:2  2027-01-04 21:00  TV1      Jäätie  1        A run 1: new run
    log.csv:3  2027-01-05 14:00  TV1      Jäätie  1        B run 1: new run
    log.csv:4  2027-01-05 23:00  TV1      Jäätie  1        UNLICENSED: no runs left
    log.csv:5  2027-01-06 14:00  TV1      Jäätie  1        A run 1: free repeat

    """
  with_tool(() => {
    write_contracts([a, narrow_b])
    write_log(rows, ["license"])
    expect run_command("log contracts.json log.csv") == CommandResult { exit_code: 1, stdout }
  })
}

test "a schedule may name licenses, but that frees no run which the log has spent" with scenarios {
  both = """
    License;series;episode;channel;start;end
    B;Jäätie;1;TV1;2027-01-04 21:00;2027-01-04 21:50
    ;Jäätie;1;TV2;2027-03-01 21:00;2027-03-01 21:50
    """
  march = """
    Jäätie,1,TV2,2027-03-01 21:00,2027-03-01 21:50,A
    """
  stdout = """
    1 breach:
    row         start             channel  series  episode  reason
    plan.csv:2  2027-03-01 21:00  TV2      Jäätie  1        no runs left

    """
  with_tool(() => {
    write_contracts(wide_then_narrow)
    write_log("")
    write_file("plan.csv", both)
    expect run_command("check contracts.json log.csv plan.csv")
      == CommandResult { stdout: "no breaches\n" }

    write_log("Jäätie,1,TV1,2027-01-04 21:00,2027-01-04 21:50,\n")
    write_schedule(march, ["license"], name: "plan.csv")
    expect run_command("check contracts.json log.csv plan.csv")
      == CommandResult { exit_code: 1, stdout }
  })
}

test "a row that names another license isn't the rest of a cut-off part" with scenarios {
  a = Contract { ..wide_a, runs: 2, simulcast: "one_run" }
  rows = """
    Jäätie,1,TV1,2027-01-04 21:00,2027-01-04 21:20,yes,
    Jäätie,1,TV1,2027-01-04 21:45,2027-01-04 22:15,,B
    Jäätie,1,TV2,2027-01-04 21:45,2027-01-04 22:15,,
    """
  stdout = """
    row        start             channel  series  episode  counted as
    log.csv:2  2027-01-04 21:00  TV1      Jäätie  1        A run 1: new run
    log.csv:3  2027-01-04 21:45  TV1      Jäätie  1        B run 1: new run
    log.csv:4  2027-01-04 21:45  TV2      Jäätie  1        A run 2: new run

    """
  with_tool(() => {
    write_contracts([a, narrow_b])
    write_log(rows, ["license"])
    expect run_command("log contracts.json log.csv") == CommandResult { stdout }
  })
}

test "online passes rows within their periods, whatever is unlicensed" with scenarios {
  log = """
    Jäätie,1,TV1,2027-01-04 21:00,2027-01-04 21:50,
    Jäätie,1,TV2,2027-01-06 14:00,2027-01-06 14:50,
    Jäätie,2,Teema,2027-01-11 21:00,2027-01-11 21:50,
    """
  listing = """
    Jäätie,1,2027-01-04 21:00,2027-02-05 14:00
    JÄÄTIE,1,2027-01-10 00:00,2027-01-20 00:00
    """
  with_tool(() => {
    write_contracts([
      Contract { last_day: end_of_june, runs: 2, free_repeats: one_repeat, streaming: thirty_days },
    ])
    write_log(log)
    write_listing(listing)
    expect run_command("online contracts.json log.csv online.csv")
      == CommandResult { stdout: "no breaches\n" }
  })
}

test "online lists what went up early, stayed up late or is never taken down" with scenarios {
  log = """
    Jäätie,1,TV1,2027-01-04 21:00,2027-01-04 21:50,
    Jäätie,2,TV1,2027-06-20 21:00,2027-06-20 21:50,
    """
  listing = """
    Jäätie,2,2027-06-20 21:00,2027-07-20 21:00
    Jäätie,1,2027-01-04 06:00,
    """
  stdout = """
    4 breaches:
    row           series  episode  from              until             reason
    online.csv:3  Jäätie  1        2027-01-04 06:00  2027-01-04 21:00  not aired yet
    online.csv:3  Jäätie  1        2027-02-03 21:00  2027-07-01 00:00  window has closed
    online.csv:2  Jäätie  2        2027-07-01 00:00  2027-07-20 21:00  outside the license's dates
    online.csv:3  Jäätie  1        2027-07-01 00:00  no end            outside the license's dates

    """
  with_tool(() => {
    write_contracts([Contract { last_day: end_of_june, runs: 2, streaming: thirty_days }])
    write_log(log)
    write_listing(listing)
    expect run_command("online contracts.json log.csv online.csv")
      == CommandResult { exit_code: 1, stdout }
  })
}

test "online finds the gap between two windows, by the Finnish clock" with scenarios {
  log = """
    Jäätie,1,TV1,2027-03-22 21:00,2027-03-22 21:50,
    Jäätie,1,Teema,2027-04-01 21:00,2027-04-01 21:50,
    Jäätie,1,TV2,2027-04-10 14:00,2027-04-10 14:50,
    """
  listing = """
    Jäätie,1,2027-03-22T19:00+00:00,2027-04-17 14:00
    """
  stdout = """
    1 breach:
    row           series  episode  from              until             reason
    online.csv:2  Jäätie  1        2027-03-29 21:00  2027-04-10 14:00  window has closed

    """
  with_tool(() => {
    write_contracts([Contract { last_day: end_of_june, runs: 2, streaming: Streaming { days: 7 } }])
    write_log(log)
    write_listing(listing)
    expect run_command("online contracts.json log.csv online.csv")
      == CommandResult { exit_code: 1, stdout }
  })
}

test "a listing's row may use a renewal that has aired, unless it names another license"
    with scenarios {
  log = """
    Jäätie,1,TV1,2027-06-10 21:00,2027-06-10 21:50,,
    Jäätie,2,TV1,2027-06-11 21:00,2027-06-11 21:50,,
    Jäätie,1,TV1,2027-06-25 21:00,2027-06-25 21:50,,B
    """
  listing = """
    Jäätie,1,2027-06-10 21:00,2027-07-25 21:00,
    Jäätie,2,2027-06-11 21:00,2027-07-11 21:00,
    Jäätie,1,2027-06-10 21:00,2027-07-10 21:00,a
    Jäätie,1,2027-06-10 21:00,2027-07-10 21:00,B
    """
  stdout = """
    4 breaches:
    row           series  episode  from              until             reason
    online.csv:5  Jäätie  1        2027-06-10 21:00  2027-06-15 00:00  outside the license's dates
    online.csv:5  Jäätie  1        2027-06-15 00:00  2027-06-25 21:00  not aired yet
    online.csv:3  Jäätie  2        2027-07-01 00:00  2027-07-11 21:00  not aired yet
    online.csv:4  Jäätie  1        2027-07-01 00:00  2027-07-10 21:00  outside the license's dates

    """
  with_tool(() => {
    write_contracts([
      Contract { last_day: end_of_june, runs: 2, streaming: thirty_days },
      Contract { id: "B", first_day: "2027-06-15", runs: 2, streaming: thirty_days },
    ])
    write_log(log, ["license"])
    write_listing(listing, ["license"])
    expect run_command("online contracts.json log.csv online.csv")
      == CommandResult { exit_code: 1, stdout }
  })
}

test "online says when there are no streaming rights, or no such license" with scenarios {
  log = """
    Jäätie,1,TV1,2027-01-04 21:00,2027-01-04 21:50,
    """
  listing = """
    series;episode;opens;closes;license;note
    jäätie;1;2027-01-04 21:00;2027-01-11 21:00;;catch-up
    Jäätie;3;2027-01-04 21:00;;;
    Jäätie;1;2027-01-02 12:00;2027-01-03 12:00;Z;
    """
  stdout = """
    3 breaches:
    row           series  episode  from              until             reason
    online.csv:4  Jäätie  1        2027-01-02 12:00  2027-01-03 12:00  no license of that name has this episode
    online.csv:2  jäätie  1        2027-01-04 21:00  2027-01-11 21:00  no streaming rights
    online.csv:3  Jäätie  3        2027-01-04 21:00  no end            no license has this episode

    """
  with_tool(() => {
    write_contracts([Contract { last_day: end_of_june, runs: 2 }])
    write_log(log)
    write_file("online.csv", listing)
    expect run_command("online contracts.json log.csv online.csv")
      == CommandResult { exit_code: 1, stdout }
  })
}

test "a listing's row that closes as it opens is refused with its place" with scenarios {
  log = """
    Jäätie,1,TV1,2027-01-04 21:00,2027-01-04 21:50,
    """
  listing = """
    Jäätie,1,2027-01-04 21:00,2027-01-05 21:00
    Jäätie,1,2027-01-08 21:00,2027-01-08 21:00
    """
  with_tool(() => {
    write_contracts([Contract { last_day: end_of_june, runs: 1, streaming: thirty_days }])
    write_log(log)
    write_listing(listing)
    expect run_command("online contracts.json log.csv online.csv")
      == refused("online.csv: line 3: closes has to be after opens")
  })
}

test "online ends a breach at the end of the calendar only if its row ends there" with scenarios {
  listing = """
    Jäätie,2,2027-01-11 21:00,
    Jäätie,2,2027-01-11 21:00,9999-12-31 24:00
    """
  stdout = """
    2 breaches:
    row           series  episode  from              until             reason
    online.csv:2  Jäätie  2        2027-02-10 21:00  no end            window has closed
    online.csv:3  Jäätie  2        2027-02-10 21:00  9999-12-31 24:00  window has closed

    """
  endless = Contract {
    episodes: [1, 2, 3],
    last_day: "9999-12-31",
    runs: 2,
    free_repeats: Repeats { ..one_repeat, count: 2 },
    simulcast: "one_run",
    streaming: thirty_days,
  }

  with_tool(() => {
    write_contracts([endless])
    write_listing(listing)
    expect run_command("online contracts.json log.csv online.csv")
      == CommandResult { exit_code: 1, stdout }
  })
}

test "a schedule opens windows, apart from its rows that would be unlicensed" with scenarios {
  log = """
    Jäätie,1,TV1,2027-01-04 21:00,2027-01-04 21:50,
    """
  schedule = """
    Jäätie,1,TV2,2027-02-01 21:00,2027-02-01 21:50
    Jäätie,2,TV1,2027-06-14 21:00,2027-06-14 21:50
    """
  listing = """
    Jäätie,1,2027-01-04 21:00,2027-03-03 21:00
    Jäätie,2,2027-06-14 21:00,2027-07-01 00:00
    """
  breaches = """
    1 breach:
    row           series  episode  from              until             reason
    online.csv:2  Jäätie  1        2027-02-03 21:00  2027-03-03 21:00  window has closed

    """
  streamed = """
    series  episode  license  opens             closes
    Jäätie  1        A        2027-01-04 21:00  2027-02-03 21:00
    Jäätie  2        A        2027-06-14 21:00  2027-07-01 00:00

    """
  with_tool(() => {
    write_contracts([Contract { last_day: end_of_june, runs: 1, streaming: thirty_days }])
    write_log(log)
    write_schedule(schedule)
    write_listing(listing)
    expect run_command("online contracts.json log.csv online.csv --schedule schedule.csv")
      == CommandResult { exit_code: 1, stdout: breaches }
    expect run_command("streaming contracts.json log.csv --schedule schedule.csv")
      == CommandResult { stdout: streamed }
  })
}

const planning_commands: List<Text> = [
  "online contracts.json log.csv online.csv",
  "streaming contracts.json log.csv",
]

test "a schedule gives the answer that its rows give in the log" with scenarios {
  // Episode 2 gets a second run. Episode 1's logged run is taken by an earlier one.
  rows = """
    Jäätie,2,TV1,2027-06-27 21:00,2027-06-27 21:50,
    Jäätie,1,TV1,2027-01-01 21:00,2027-01-01 21:50,
    Jäätie,1,TV1,2027-01-02 21:00,2027-01-02 21:50,
    """
  with_tool(() => {
    write_schedule(rows, ["interrupted"])
    for command in planning_commands {
      write_file("log.csv", log_csv)
      planned = run_command("{command} --schedule schedule.csv")
      expect planned != run_command(command) and planned.stderr == ""

      write_file("log.csv", log_csv + rows)
      expect planned == run_command(command)
    }
  })
}

test "a schedule is refused as in check" with scenarios {
  with_tool(() => {
    write_file("bad.csv", schedule_csv.replace("14:50", "13:50"))
    for schedule in ["missing.csv", "online.csv", "bad.csv", "log.csv"] {
      refusal = run_command("check contracts.json log.csv {schedule}")
      expect refusal.exit_code == 2
      for command in planning_commands {
        expect run_command("{command} --schedule {schedule}") == refusal
      }
    }
  })
}

const two_premieres: Str = """
  Jäätie,1,TV1,2027-01-04 21:00,2027-01-04 21:50,
  Jäätie,2,TV1,2027-01-11 21:00,2027-01-11 21:50,

  """

fn expect_streaming(contracts: [Contract], log: Str, stdout: Text) {
  with_tool(() => {
    write_contracts(contracts)
    write_log(log)
    expect run_command("streaming contracts.json log.csv") == CommandResult { stdout }
  })
}

test "streaming adds take-down hours once to each period" with scenarios {
  license = Contract {
    runs: 3,
    free_repeats: one_repeat,
    streaming: Streaming { days: 30, take_down_hours: 12 },
  }

  log = "{two_premieres}Jäätie,1,TV1,2027-01-06 14:00,2027-01-06 14:50,\n"
  stdout = """
    series  episode  license  opens             closes
    Jäätie  1        A        2027-01-04 21:00  2027-02-06 02:00
    Jäätie  2        A        2027-01-11 21:00  2027-02-11 09:00

    """
  expect_streaming([license], log, stdout)
}

test "streaming joins periods that take-down hours make touch" with scenarios {
  log = """
    Jäätie,1,TV1,2027-01-04 21:00,2027-01-04 21:50,
    Jäätie,1,TV1,2027-01-12 09:00,2027-01-12 09:50,
    Jäätie,2,TV1,2027-01-11 21:00,2027-01-11 21:50,
    Jäätie,2,TV1,2027-01-19 10:00,2027-01-19 10:50,
    """
  stdout = """
    series  episode  license  opens             closes
    Jäätie  1        A        2027-01-04 21:00  2027-01-19 21:00
    Jäätie  2        A        2027-01-11 21:00  2027-01-19 09:00
    Jäätie  2        A        2027-01-19 10:00  2027-01-26 22:00

    """
  expect_streaming(
    [Contract { runs: 3, streaming: Streaming { days: 7, take_down_hours: 12 } }],
    log,
    stdout,
  )
}

test "take-down hours are elapsed time across a clock change" with scenarios {
  license = Contract {
    runs: 3,
    streaming: Streaming { days: 7, take_down_hours: 12, opened_by: "first_run" },
  }

  log = """
    Jäätie,1,TV1,2027-03-20 21:00,2027-03-20 21:50,
    Jäätie,1,TV1,2027-05-03 21:00,2027-05-03 21:50,
    Jäätie,2,TV1,2027-10-23 21:00,2027-10-23 21:50,
    """
  stdout = """
    series  episode  license  opens             closes
    Jäätie  1        A        2027-03-20 21:00  2027-03-28 10:00
    Jäätie  2        A        2027-10-23 21:00  2027-10-31 08:00

    """
  expect_streaming([license], log, stdout)
}

test "take-down hours belong to their own contract, and need days" with scenarios {
  on_tv1 = Contract { episodes: [1], channels: ["TV1"], runs: 3 }
  licenses = [
    Contract { ..on_tv1, streaming: Streaming { days: 7, take_down_hours: 6 } },
    Contract { ..on_tv1, id: "B", channels: ["TV2"], streaming: Streaming { days: 7 } },
    Contract {
      ..on_tv1,
      id: "C",
      episodes: [2],
      streaming: Streaming { days: 0, take_down_hours: 48 },
    },
  ]
  log = "{two_premieres}Jäätie,1,TV2,2027-02-01 21:00,2027-02-01 21:50,\n"
  stdout = """
    series  episode  license  opens             closes
    Jäätie  1        A        2027-01-04 21:00  2027-01-12 03:00
    Jäätie  1        B        2027-02-01 21:00  2027-02-08 21:00

    """
  expect_streaming(licenses, log, stdout)
}

test "online finds a breach only once the take-down hours are over" with scenarios {
  in_time = """
    Jäätie,1,2027-01-04 21:00,2027-02-04 04:00
    Jäätie,2,2027-01-11 21:00,2027-02-11 09:00
    """
  late_and_early = """
    Jäätie,1,2027-01-04 21:00,2027-02-05 04:00
    Jäätie,2,2027-01-11 15:00,2027-02-11 04:00
    """
  stdout = """
    2 breaches:
    row           series  episode  from              until             reason
    online.csv:3  Jäätie  2        2027-01-11 15:00  2027-01-11 21:00  not aired yet
    online.csv:2  Jäätie  1        2027-02-04 09:00  2027-02-05 04:00  window has closed

    """
  with_tool(() => {
    write_contracts([Contract { runs: 3, streaming: Streaming { days: 30, take_down_hours: 12 } }])
    write_log(two_premieres)
    write_listing(in_time)
    expect run_command("online contracts.json log.csv online.csv")
      == CommandResult { stdout: "no breaches\n" }

    write_listing(late_and_early)
    expect run_command("online contracts.json log.csv online.csv")
      == CommandResult { exit_code: 1, stdout }
  })
}

test "a scheduled window gets its take-down hours" with scenarios {
  log = """
    Jäätie,1,TV1,2027-01-04 21:00,2027-01-04 21:50,
    """
  schedule = """
    Jäätie,2,TV1,2027-01-11 21:00,2027-01-11 21:50
    """
  listing = """
    Jäätie,2,2027-01-11 21:00,2027-01-19 04:00
    """
  stdout = """
    1 breach:
    row           series  episode  from              until             reason
    online.csv:2  Jäätie  2        2027-01-19 03:00  2027-01-19 04:00  window has closed

    """
  with_tool(() => {
    write_contracts([Contract { runs: 3, streaming: Streaming { days: 7, take_down_hours: 6 } }])
    write_log(log)
    write_schedule(schedule)
    write_listing(listing)
    expect run_command("online contracts.json log.csv online.csv --schedule schedule.csv")
      == CommandResult { exit_code: 1, stdout }
  })
}

test "streaming and online both end take-down hours with the license" with scenarios {
  log = """
    Jäätie,1,TV1,2027-06-23 21:00,2027-06-23 21:50,
    Jäätie,2,TV1,2027-06-28 21:00,2027-06-28 21:50,
    """
  listing = """
    Jäätie,1,2027-06-23 21:00,2027-07-01 04:00
    Jäätie,2,2027-06-28 21:00,2027-07-01 04:00
    """
  streamed = """
    series  episode  license  opens             closes
    Jäätie  1        A        2027-06-23 21:00  2027-07-01 00:00
    Jäätie  2        A        2027-06-28 21:00  2027-07-01 00:00

    """
  breaches = """
    2 breaches:
    row           series  episode  from              until             reason
    online.csv:2  Jäätie  1        2027-07-01 00:00  2027-07-01 04:00  outside the license's dates
    online.csv:3  Jäätie  2        2027-07-01 00:00  2027-07-01 04:00  outside the license's dates

    """
  with_tool(() => {
    write_contracts([
      Contract {
        last_day: end_of_june,
        runs: 1,
        streaming: Streaming { days: 7, take_down_hours: 12 },
      },
    ])
    write_log(log)
    write_listing(listing)
    expect run_command("streaming contracts.json log.csv") == CommandResult { stdout: streamed }
    expect run_command("online contracts.json log.csv online.csv")
      == CommandResult { exit_code: 1, stdout: breaches }
  })
}

test "take-down hours that outlast the year 9999 grant streaming for good" with scenarios {
  streaming = Streaming { days: 1, take_down_hours: 99_999_999_999_999 }
  stdout = """
    series  episode  license  opens             closes
    Jäätie  1        A        2027-01-04 21:00  9999-12-31 24:00
    Jäätie  2        A        2027-01-11 21:00  9999-12-31 24:00

    """
  with_tool(() => {
    write_contracts([Contract { last_day: "9999-12-31", runs: 1, streaming }])
    write_log(two_premieres)
    write_listing("Jäätie,1,2027-01-04 21:00,\n")
    expect run_command("streaming contracts.json log.csv") == CommandResult { stdout }
    expect run_command("online contracts.json log.csv online.csv")
      == CommandResult { stdout: "no breaches\n" }
  })
}

test "negative take-down hours are refused with their place" with scenarios {
  problem = `"[0].streaming.take_down_hours": must be at least 0, and not too large`
  with_tool(() => {
    write_contracts([Contract { runs: 3, streaming: Streaming { days: 30, take_down_hours: -1 } }])
    write_log(two_premieres)
    expect run_command("streaming contracts.json log.csv") == refused("contracts.json: {problem}")
  })
}

const run_and_repeat: Contract = Contract {
  runs: 1,
  free_repeats: one_repeat,
  streaming: thirty_days,
}

test "a news break doesn't make a delayed channel a free repeat" with scenarios {
  rows = """
    Jäätie,1,TV1,2027-01-04 21:00,2027-01-04 21:20,yes
    Jäätie,1,TV1,2027-01-04 21:30,2027-01-04 22:40,
    Jäätie,1,TV2,2027-01-04 22:00,2027-01-04 23:30,
    Jäätie,2,TV1,2027-01-11 21:00,2027-01-11 21:20,yes
    Jäätie,2,TV2,2027-01-11 21:22,2027-01-11 22:52,
    Jäätie,2,TV1,2027-01-11 21:30,2027-01-11 22:40,
    Jäätie,3,TV1,2027-01-18 21:00,2027-01-18 21:20,yes
    Jäätie,3,TV1,2027-01-18 21:30,2027-01-18 22:40,
    Jäätie,3,TV2,2027-01-18 22:40,2027-01-18 23:59,
    Jäätie,4,TV1,2027-01-25 21:00,2027-01-25 21:20,yes
    Jäätie,4,TV2,2027-01-25 21:22,2027-01-25 22:52,
    """
  stdout = """
    row         start             channel  series  episode  counted as
    log.csv:2   2027-01-04 21:00  TV1      Jäätie  1        A run 1: new run
    log.csv:3   2027-01-04 21:30  TV1      Jäätie  1        A run 1: resumed
    log.csv:4   2027-01-04 22:00  TV2      Jäätie  1        UNLICENSED: no runs left
    log.csv:5   2027-01-11 21:00  TV1      Jäätie  2        A run 1: new run
    log.csv:6   2027-01-11 21:22  TV2      Jäätie  2        UNLICENSED: no runs left
    log.csv:7   2027-01-11 21:30  TV1      Jäätie  2        A run 1: resumed
    log.csv:8   2027-01-18 21:00  TV1      Jäätie  3        A run 1: new run
    log.csv:9   2027-01-18 21:30  TV1      Jäätie  3        A run 1: resumed
    log.csv:10  2027-01-18 22:40  TV2      Jäätie  3        A run 1: free repeat
    log.csv:11  2027-01-25 21:00  TV1      Jäätie  4        A run 1: new run
    log.csv:12  2027-01-25 21:22  TV2      Jäätie  4        A run 1: free repeat

    """
  with_tool(() => {
    write_contracts([Contract { ..run_and_repeat, episodes: [1, 2, 3, 4] }])
    write_log(rows)
    expect run_command("log contracts.json log.csv") == CommandResult { exit_code: 1, stdout }
  })
}

test "a channel that starts during a break counts as the contract says" with scenarios {
  rows = """
    Jäätie,1,TV1,2027-01-04 21:00,2027-01-04 21:02,yes
    Jäätie,1,TV2,2027-01-04 21:03,2027-01-04 21:53,
    Jäätie,1,TV1,2027-01-04 21:15,2027-01-04 22:03,
    Kotiranta,1,TV1,2027-01-05 21:00,2027-01-05 21:02,yes
    Kotiranta,1,TV2,2027-01-05 21:03,2027-01-05 21:53,
    Kotiranta,1,TV1,2027-01-05 21:15,2027-01-05 22:03,
    Kotiranta,2,TV1,2027-01-12 21:00,2027-01-12 21:20,yes
    Kotiranta,2,TV1,2027-01-12 21:30,2027-01-12 21:50,yes
    Kotiranta,2,TV2,2027-01-12 22:00,2027-01-12 23:00,
    Kotiranta,2,TV1,2027-01-12 22:20,2027-01-12 22:40,
    """
  stdout = """
    row         start             channel  series     episode  counted as
    log.csv:2   2027-01-04 21:00  TV1      Jäätie     1        A run 1: new run
    log.csv:3   2027-01-04 21:03  TV2      Jäätie     1        A run 2: new run
    log.csv:4   2027-01-04 21:15  TV1      Jäätie     1        A run 1: resumed
    log.csv:5   2027-01-05 21:00  TV1      Kotiranta  1        B run 1: new run
    log.csv:6   2027-01-05 21:03  TV2      Kotiranta  1        B run 1: simulcast
    log.csv:7   2027-01-05 21:15  TV1      Kotiranta  1        B run 1: resumed
    log.csv:8   2027-01-12 21:00  TV1      Kotiranta  2        B run 1: new run
    log.csv:9   2027-01-12 21:30  TV1      Kotiranta  2        B run 1: resumed
    log.csv:10  2027-01-12 22:00  TV2      Kotiranta  2        B run 2: new run
    log.csv:11  2027-01-12 22:20  TV1      Kotiranta  2        B run 1: resumed

    """
  jaatie = Contract { ..run_and_repeat, runs: 2 }
  kotiranta = Contract { ..jaatie, id: "B", series: "Kotiranta", simulcast: "one_run" }
  with_tool(() => {
    write_contracts([jaatie, kotiranta])
    write_log(rows)
    expect run_command("log contracts.json log.csv") == CommandResult { stdout }
  })
}

test "check finds a channel that's planned for during a resumed part" with scenarios {
  rows = """
    Jäätie,1,TV1,2027-01-04 21:00,2027-01-04 21:20,yes
    Jäätie,1,TV1,2027-01-04 21:30,2027-01-04 22:40,
    """
  schedule = """
    Jäätie,1,TV2,2027-01-04 22:00,2027-01-04 23:30,
    Jäätie,1,TV2,2027-01-05 14:00,2027-01-05 15:30,
    """
  stdout = """
    1 breach:
    row             start             channel  series  episode  reason
    schedule.csv:2  2027-01-04 22:00  TV2      Jäätie  1        no runs left

    """
  with_tool(() => {
    write_contracts([Contract { ..run_and_repeat, simulcast: "one_run" }])
    write_log(rows)
    write_schedule(schedule, ["interrupted"])
    expect run_command("check contracts.json log.csv schedule.csv")
      == CommandResult { exit_code: 1, stdout }
  })
}

test "an option that's given twice is refused by its name" with scenarios {
  with_tool(() => {
    write_contracts([run_and_repeat])
    write_log("")
    write_schedule("Jäätie,1,TV1,2027-02-01 21:00,2027-02-01 21:50", name: "feb.csv")
    write_schedule("Jäätie,1,TV1,2027-04-01 21:00,2027-04-01 21:50", name: "apr.csv")
    write_listing("Jäätie,1,2027-04-01 21:00,2027-04-20 21:00")

    for command in planning_commands {
      for second in ["--schedule apr.csv", "--schedule=apr.csv", "--schedule feb.csv"] {
        expect_twice("--schedule", run_command("{command} --schedule feb.csv {second}"))
      }
    }

    for second in ["--today 2028-01-01", "--today=2027-01-01"] {
      expect_twice(
        "--today",
        run_command("left --today 2027-01-01 contracts.json log.csv {second}"),
      )
    }
  })
}

fn expect_twice(option: Str, result: CommandResult) {
  expect result.exit_code == 2 and result.stdout == ""
  expect result.stderr.contains("{option} was given twice")
}

const cast_note: Str = "\"Cast:\nVirtanen, Anna\nKorhonen, Matti\nLaine, Eeva\"\n"

test "a file with semicolons is read, though a note has lines with commas" with scenarios {
  log = "series;episode;channel;start;end;interrupted;note\n"
    + "Jäätie;1;TV1;2027-01-04 21:00;2027-01-04 21:50;;{cast_note}"
  listing = "series;episode;opens;closes;notes, remarks\n"
    + "Jäätie;1;2027-01-04 21:00;2027-02-04 04:00;{cast_note}"
  counted = """
    row        start             channel  series  episode  counted as
    log.csv:2  2027-01-04 21:00  TV1      Jäätie  1        A run 1: new run

    """
  breaches = """
    1 breach:
    row           series  episode  from              until             reason
    online.csv:2  Jäätie  1        2027-02-03 21:00  2027-02-04 04:00  window has closed

    """
  with_tool(() => {
    write_contracts([run_and_repeat])
    write_file("log.csv", log)
    expect run_command("log contracts.json log.csv") == CommandResult { stdout: counted }

    write_log("Jäätie,1,TV1,2027-01-04 21:00,2027-01-04 21:50,")
    write_file("online.csv", listing)
    expect run_command("online contracts.json log.csv online.csv")
      == CommandResult { exit_code: 1, stdout: breaches }
  })
}

test "a fraction of a second is no breach" with scenarios {
  log = """
    Jäätie,1,TV1,2027-01-04 21:00:00.040,2027-01-04 21:50:00.600,
    Jäätie,2,TV1,2027-01-11 21:00:00.123456,2027-01-11 21:50,
    """
  listing = """
    Jäätie,1,2027-01-04 21:00,2027-02-03 21:00
    Jäätie,2,2027-01-11 21:00:00.123456,2027-02-10 21:00:00.123456
    """
  with_tool(() => {
    write_contracts([run_and_repeat])
    write_log(log)
    write_listing(listing)
    expect run_command("online contracts.json log.csv online.csv")
      == CommandResult { stdout: "no breaches\n" }
  })
}

test "a fraction of a second is dropped, and never rounded" with scenarios {
  listing = """
    Jäätie,1,2027-01-04 21:00:07,2027-02-03 21:00:07.999
    Jäätie,1,2027-01-04 21:00:06.999,2027-02-03 21:00:08
    """
  stdout = """
    2 breaches:
    row           series  episode  from                 until                reason
    online.csv:3  Jäätie  1        2027-01-04 21:00:06  2027-01-04 21:00:07  not aired yet
    online.csv:3  Jäätie  1        2027-02-03 21:00:07  2027-02-03 21:00:08  window has closed

    """
  with_tool(() => {
    write_contracts([run_and_repeat])
    write_log("Jäätie,1,TV1,2027-01-04 21:00:07.960,2027-01-04 21:50,")
    write_listing(listing)
    expect run_command("online contracts.json log.csv online.csv")
      == CommandResult { exit_code: 1, stdout }
  })
}
