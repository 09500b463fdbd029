// What `left`, `log`, `streaming` and `check` print.
import server/scenarios { CommandResult, run_command, start_command, write_file }
import ../main {
  Contract, Streaming, end_of_june, log_csv, schedule_csv, with_tool, write_contracts, write_log,
}

test "left lists the runs left, and then what was unlicensed" with scenarios {
  stdout = """
    series  episode  license  last day    runs  used  left  lapsed
    Jäätie  1        L-101    2027-06-30     2     2     0       0
    Jäätie  2        L-101    2027-06-30     2     1     1       0
    Jäätie  3        L-101    2027-06-30     2     0     2       0

    1 unlicensed:
    row        start             channel  series  episode  reason
    log.csv:7  2027-01-18 21:00  Teema    Jäätie  3        not a licensed channel

    """
  with_tool(() => {
    expect run_command("left contracts.json log.csv --today 2027-06-30")
      == CommandResult { exit_code: 1, stdout }
  })
}

test "unused runs lapse on the day after the license's last" with scenarios {
  stdout = """
    series  episode  license  last day    runs  used  left  lapsed
    Jäätie  1        L-101    2027-06-30     2     1     0       1
    Jäätie  2        L-101    2027-06-30     2     0     0       2
    Jäätie  3        L-101    2027-06-30     2     0     0       2

    """
  with_tool(() => {
    write_file("short.csv", log_csv.lines()[..3].join("\n"))
    expect run_command("left contracts.json short.csv --today 2027-07-01")
      == CommandResult { stdout }
  })
}

test "log shows how each transmission was counted" with scenarios {
  stdout = """
    row        start             channel  series  episode  counted as
    log.csv:2  2027-01-04 21:00  TV1      Jäätie  1        L-101 run 1: new run
    log.csv:3  2027-01-04 21:45  TV1      Jäätie  1        L-101 run 1: resumed
    log.csv:4  2027-01-06 14:00  TV2      Jäätie  1        L-101 run 1: free repeat
    log.csv:5  2027-01-11 21:00  TV1      Jäätie  2        L-101 run 1: new run
    log.csv:6  2027-01-11 21:00  TV2      Jäätie  2        L-101 run 1: simulcast
    log.csv:7  2027-01-18 21:00  Teema    Jäätie  3        UNLICENSED: not a licensed channel
    log.csv:8  2027-06-20 21:00  TV1      Jäätie  1        L-101 run 2: new run

    """
  with_tool(() => {
    expect run_command("log contracts.json log.csv") == CommandResult { exit_code: 1, stdout }
  })
}

test "streaming lists the periods, up to the license's end" with scenarios {
  stdout = """
    series  episode  license  opens             closes
    Jäätie  1        L-101    2027-01-04 21:00  2027-02-05 14:00
    Jäätie  1        L-101    2027-06-20 21:00  2027-07-01 00:00
    Jäätie  2        L-101    2027-01-11 21:00  2027-02-10 21:00

    """
  with_tool(() => {
    expect run_command("streaming contracts.json log.csv") == CommandResult { stdout }
  })
}

test "check lists a schedule's breaches, and passes one that has none" with scenarios {
  stdout = """
    2 breaches:
    row             start             channel  series  episode  reason
    schedule.csv:3  2027-06-23 14:00  TV2      Jäätie  1        no runs left
    schedule.csv:5  2027-06-30 23:30  TV1      Jäätie  3        outside the license's dates

    """
  with_tool(() => {
    expect run_command("check contracts.json log.csv schedule.csv")
      == CommandResult { exit_code: 1, stdout }

    write_file("short.csv", schedule_csv.lines()[..2].join("\n"))
    expect run_command("check contracts.json log.csv short.csv")
      == CommandResult { stdout: "no breaches\n" }
  })
}

fn write_catalog() {
  on_tv1 = Contract { series: "Sorjonen", episodes: [1], channels: ["TV1"], runs: 1 }
  log = """
    Sorjonen,1,TV1,2027-02-25 21:00,2027-02-25 22:00,
    Sorjonen,1,TV1,2027-02-26 21:00,2027-02-26 22:00,
    Karppi,1,TV1,2027-02-27 21:00,2027-02-27 22:00,
    """
  write_contracts([
    Contract {
      ..on_tv1,
      id: "C",
      episodes: [1, 2],
      last_day: "2027-03-01",
      streaming: Streaming { days: 7 },
    },
    Contract {
      ..on_tv1,
      id: "B",
      last_day: end_of_june,
      runs: 3,
      streaming: Streaming { days: 1 },
    },
    Contract { ..on_tv1, series: "karppi", runs: 2, streaming: Streaming { days: 2 } },
  ])
  write_log(log)
}

test "every license of every series is listed, by series" with scenarios {
  left = """
    series    episode  license  last day    runs  used  left  lapsed
    karppi    1        A        2027-12-31     2     1     1       0
    Sorjonen  1        C        2027-03-01     1     1     0       0
    Sorjonen  1        B        2027-06-30     3     1     2       0
    Sorjonen  2        C        2027-03-01     1     0     0       1

    """
  streamed = """
    series    episode  license  opens             closes
    karppi    1        A        2027-02-27 21:00  2027-03-01 21:00
    Sorjonen  1        C        2027-02-25 21:00  2027-03-02 00:00
    Sorjonen  1        B        2027-02-26 21:00  2027-02-27 21:00

    """
  with_tool(() => {
    write_catalog()
    expect run_command("left contracts.json log.csv --today 2027-03-02")
      == CommandResult { stdout: left }
    expect run_command("streaming contracts.json log.csv") == CommandResult { stdout: streamed }
    expect run_command("log contracts.json log.csv").exit_code == 0
  })
}

// The simulated clock starts on 2027-03-01, just after 11:00 in Finland.
test "without --today, runs lapse at midnight in Finland" with scenarios {
  left = "left contracts.json log.csv"
  with_tool(() => {
    write_catalog()
    scenarios.move_clock(12h + 30m)
    expect run_command(left) == run_command("{left} --today 2027-03-01")
    scenarios.move_clock(1h)
    expect run_command(left) == run_command("{left} --today 2027-03-02")
  })
}

test "a reader that goes away ends the tool with 141" with scenarios {
  with_tool(() => {
    process = start_command("log contracts.json log.csv")
    process.close_output()
    expect process.wait_for_exit(1m) == 141
  })
}
