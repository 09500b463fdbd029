// How files and options are read, and how bad ones are refused.
import tasks
import server/scenarios { CommandResult, run_command, write_file }
import ../contract_files
import ../ledgers
import ../log_files
import ../main {
  Contract, contracts_json, end_of_june, log_csv, planning_commands, refused, run_and_repeat,
  schedule_csv, thirty_days, with_tool, write_contracts, write_listing, write_log, write_schedule,
}
import ../reports

test "bad input is refused with its place, and no report" with scenarios {
  with_tool(() => {
    write_file("broken.json", contracts_json.replace(`"runs": 2,`, `"runs" 2,`))
    write_file("late.csv", log_csv.replace("2027-01-06 14:00", "2027-10-31 03:30"))
    write_file("twice.json", contracts_json.replace("[1, 2, 3]", "[1, 2, 2]"))
    write_file("twice.csv", "{log_csv}{log_csv.lines()[1]}")

    expect run_command("log x log.csv") == refused(`"x": no such file or folder`)
    expect run_command("log broken.json log.csv")
      == refused("broken.json: line 9: this isn't valid JSON")
    expect run_command("log contracts.json late.csv") == refused(
      "late.csv: line 4: start came twice as the clocks went back, so add +03:00 (first) or +02:00 (second)"
    )
    expect run_command("log twice.json log.csv")
      == refused("license L-101 has Jäätie episode 2 twice")
    expect run_command("log contracts.json twice.csv") == refused(
      "twice.csv:2 and twice.csv:9 both have Jäätie episode 1 on TV1 at 2027-01-04 21:00"
    )
  })
}

test "each command needs a log that says what was interrupted" with scenarios {
  with_tool(() => {
    for command in ["left", "log", "streaming", "check"] {
      schedule = if command == "check" { " log.csv" } else { "" }
      expect run_command("{command} contracts.json schedule.csv{schedule}")
        == refused("schedule.csv: line 1: there's no column called interrupted")
    }
  })
}

test "a listing's row that closes as it opens is refused with its place" with scenarios {
  log = """
    Jäätie,1,TV1,2027-01-04 21:00,2027-01-04 21:50,
    """
  listing = """
    Jäätie,1,2027-01-04 21:00,2027-01-05 21:00
    Jäätie,1,2027-01-08 21:00,2027-01-08 21:00
    """
  with_tool(() => {
    write_contracts([Contract { last_day: end_of_june, runs: 1, streaming: thirty_days }])
    write_log(log)
    write_listing(listing)
    expect run_command("online contracts.json log.csv online.csv")
      == refused("online.csv: line 3: closes has to be after opens")
  })
}

test "a schedule is refused as in check" with scenarios {
  with_tool(() => {
    write_file("bad.csv", schedule_csv.replace("14:50", "13:50"))
    for schedule in ["missing.csv", "online.csv", "bad.csv", "log.csv"] {
      refusal = run_command("check contracts.json log.csv {schedule}")
      expect refusal.exit_code == 2
      for command in planning_commands {
        expect run_command("{command} --schedule {schedule}") == refusal
      }
    }
  })
}

// Changes one byte, or cuts the text off there.
fn damaged(text: Str, position: u16, new_byte: u8?) -> Text {
  var bytes = copy text.bytes
  index = Int(position) % bytes.size
  if new_byte is some(byte) { bytes[index] = byte } else { bytes.truncate(index) }
  bytes.utf8_lossy()
}

test "a damaged file gets a report or a refusal" (is_log: Bool, position: u16, new_byte: u8?) {
  contracts = if is_log {
    Text(contracts_json)
  } else {
    damaged(contracts_json, position, new_byte)
  }

  log = if is_log { damaged(log_csv, position, new_byte) } else { Text(log_csv) }
  tasks.isolated(limits: tasks.Limits { cpu: :total(1s), memory: 1 << 28 }, () => {
    rows = log_files.parse(log, :log, "log") catch _ { return }
    ledger = ledgers.fold(contract_files.parse(contracts), rows) catch _ { return }
    expect reports.log(ledger).lines().size == rows.size + 1
  })
}

fn expect_twice(option: Str, result: CommandResult) {
  expect result.exit_code == 2 and result.stdout == ""
  expect result.stderr.contains("{option} was given twice")
}

test "an option that's given twice is refused by its name" with scenarios {
  with_tool(() => {
    write_contracts([run_and_repeat])
    write_log("")
    write_schedule("Jäätie,1,TV1,2027-02-01 21:00,2027-02-01 21:50", name: "feb.csv")
    write_schedule("Jäätie,1,TV1,2027-04-01 21:00,2027-04-01 21:50", name: "apr.csv")
    write_listing("Jäätie,1,2027-04-01 21:00,2027-04-20 21:00")

    for command in planning_commands {
      for second in ["--schedule apr.csv", "--schedule=apr.csv", "--schedule feb.csv"] {
        expect_twice("--schedule", run_command("{command} --schedule feb.csv {second}"))
      }
    }

    for second in ["--today 2028-01-01", "--today=2027-01-01"] {
      expect_twice(
        "--today",
        run_command("left --today 2027-01-01 contracts.json log.csv {second}"),
      )
    }
  })
}

const cast_note: Str = "\"Cast:\nVirtanen, Anna\nKorhonen, Matti\nLaine, Eeva\"\n"

test "a file with semicolons is read, though a note has lines with commas" with scenarios {
  log = "series;episode;channel;start;end;interrupted;note\n"
    + "Jäätie;1;TV1;2027-01-04 21:00;2027-01-04 21:50;;{cast_note}"
  listing = "series;episode;opens;closes;notes, remarks\n"
    + "Jäätie;1;2027-01-04 21:00;2027-02-04 04:00;{cast_note}"
  counted = """
    row        start             channel  series  episode  counted as
    log.csv:2  2027-01-04 21:00  TV1      Jäätie  1        A run 1: new run

    """
  breaches = """
    1 breach:
    row           series  episode  from              until             reason
    online.csv:2  Jäätie  1        2027-02-03 21:00  2027-02-04 04:00  window has closed

    """
  with_tool(() => {
    write_contracts([run_and_repeat])
    write_file("log.csv", log)
    expect run_command("log contracts.json log.csv") == CommandResult { stdout: counted }

    write_log("Jäätie,1,TV1,2027-01-04 21:00,2027-01-04 21:50,")
    write_file("online.csv", listing)
    expect run_command("online contracts.json log.csv online.csv")
      == CommandResult { exit_code: 1, stdout: breaches }
  })
}

test "a fraction of a second is no breach" with scenarios {
  log = """
    Jäätie,1,TV1,2027-01-04 21:00:00.040,2027-01-04 21:50:00.600,
    Jäätie,2,TV1,2027-01-11 21:00:00.123456,2027-01-11 21:50,
    """
  listing = """
    Jäätie,1,2027-01-04 21:00,2027-02-03 21:00
    Jäätie,2,2027-01-11 21:00:00.123456,2027-02-10 21:00:00.123456
    """
  with_tool(() => {
    write_contracts([run_and_repeat])
    write_log(log)
    write_listing(listing)
    expect run_command("online contracts.json log.csv online.csv")
      == CommandResult { stdout: "no breaches\n" }
  })
}

test "a fraction of a second is dropped, and never rounded" with scenarios {
  listing = """
    Jäätie,1,2027-01-04 21:00:07,2027-02-03 21:00:07.999
    Jäätie,1,2027-01-04 21:00:06.999,2027-02-03 21:00:08
    """
  stdout = """
    2 breaches:
    row           series  episode  from                 until                reason
    online.csv:3  Jäätie  1        2027-01-04 21:00:06  2027-01-04 21:00:07  not aired yet
    online.csv:3  Jäätie  1        2027-02-03 21:00:07  2027-02-03 21:00:08  window has closed

    """
  with_tool(() => {
    write_contracts([run_and_repeat])
    write_log("Jäätie,1,TV1,2027-01-04 21:00:07.960,2027-01-04 21:50,")
    write_listing(listing)
    expect run_command("online contracts.json log.csv online.csv")
      == CommandResult { exit_code: 1, stdout }
  })
}

test "a schedule's row that overlaps a logged one is refused" with scenarios {
  with_tool(() => {
    write_contracts([Contract { episodes: [1], runs: 2 }])
    write_log("Jäätie,1,TV1,2027-01-04 21:00,2027-01-04 21:50,")
    write_schedule("Jäätie,1,TV1,2027-01-04 21:49,2027-01-04 22:39")
    expect run_command("check contracts.json log.csv schedule.csv") == refused(
      "log.csv:2 and schedule.csv:2 both have Jäätie episode 1 on TV1 at 2027-01-04 21:49"
    )
  })
}

test "a no-break space inside a name makes another series" with scenarios {
  log = """
    Uusi päivä,1,TV1,2027-01-04 21:00,2027-01-04 21:50,
    Uusi\u{a0}päivä,2,TV1,2027-01-11 21:00,2027-01-11 21:50,
    """
  stdout = """
    row        start             channel  series      episode  counted as
    log.csv:2  2027-01-04 21:00  TV1      Uusi päivä  1        A run 1: new run
    log.csv:3  2027-01-11 21:00  TV1      Uusi\u{a0}päivä  2        UNLICENSED: no license has this episode

    """
  with_tool(() => {
    write_contracts([Contract { series: "Uusi päivä", runs: 1 }])
    write_log(log)
    expect run_command("log contracts.json log.csv") == CommandResult { exit_code: 1, stdout }
  })
}

test "lone ditto marks in two notes make the second row part of the first note" with scenarios {
  log = """
    Jäätie,1,TV1,2027-01-04 21:00,2027-01-04 21:50,,"
    Jäätie,2,TV1,2027-01-11 21:00,2027-01-11 21:50,,"
    """
  stdout = """
    row        start             channel  series  episode  counted as
    log.csv:2  2027-01-04 21:00  TV1      Jäätie  1        A run 1: new run

    """
  with_tool(() => {
    write_contracts([Contract { runs: 1 }])
    write_log(log, ["note"])
    expect run_command("log contracts.json log.csv") == CommandResult { stdout }
  })
}
