// The hours for taking an episode down, in `streaming` and `online`.
import server/scenarios { CommandResult, run_command }
import ../main {
  Contract, Streaming, end_of_june, one_repeat, refused, with_tool, write_contracts, write_listing,
  write_log, write_schedule,
}

const two_premieres: Str = """
  Jäätie,1,TV1,2027-01-04 21:00,2027-01-04 21:50,
  Jäätie,2,TV1,2027-01-11 21:00,2027-01-11 21:50,

  """

fn expect_streaming(contracts: [Contract], log: Str, stdout: Text) {
  with_tool(() => {
    write_contracts(contracts)
    write_log(log)
    expect run_command("streaming contracts.json log.csv") == CommandResult { stdout }
  })
}

test "streaming adds take-down hours once to each period" with scenarios {
  license = Contract {
    runs: 3,
    free_repeats: one_repeat,
    streaming: Streaming { days: 30, take_down_hours: 12 },
  }

  log = "{two_premieres}Jäätie,1,TV1,2027-01-06 14:00,2027-01-06 14:50,\n"
  stdout = """
    series  episode  license  opens             closes
    Jäätie  1        A        2027-01-04 21:00  2027-02-06 02:00
    Jäätie  2        A        2027-01-11 21:00  2027-02-11 09:00

    """
  expect_streaming([license], log, stdout)
}

test "streaming joins periods that take-down hours make touch" with scenarios {
  log = """
    Jäätie,1,TV1,2027-01-04 21:00,2027-01-04 21:50,
    Jäätie,1,TV1,2027-01-12 09:00,2027-01-12 09:50,
    Jäätie,2,TV1,2027-01-11 21:00,2027-01-11 21:50,
    Jäätie,2,TV1,2027-01-19 10:00,2027-01-19 10:50,
    """
  stdout = """
    series  episode  license  opens             closes
    Jäätie  1        A        2027-01-04 21:00  2027-01-19 21:00
    Jäätie  2        A        2027-01-11 21:00  2027-01-19 09:00
    Jäätie  2        A        2027-01-19 10:00  2027-01-26 22:00

    """
  expect_streaming(
    [Contract { runs: 3, streaming: Streaming { days: 7, take_down_hours: 12 } }],
    log,
    stdout,
  )
}

test "take-down hours are elapsed time across a clock change" with scenarios {
  license = Contract {
    runs: 3,
    streaming: Streaming { days: 7, take_down_hours: 12, opened_by: "first_run" },
  }

  log = """
    Jäätie,1,TV1,2027-03-20 21:00,2027-03-20 21:50,
    Jäätie,1,TV1,2027-05-03 21:00,2027-05-03 21:50,
    Jäätie,2,TV1,2027-10-23 21:00,2027-10-23 21:50,
    """
  stdout = """
    series  episode  license  opens             closes
    Jäätie  1        A        2027-03-20 21:00  2027-03-28 10:00
    Jäätie  2        A        2027-10-23 21:00  2027-10-31 08:00

    """
  expect_streaming([license], log, stdout)
}

test "take-down hours belong to their own contract, and need days" with scenarios {
  on_tv1 = Contract { episodes: [1], channels: ["TV1"], runs: 3 }
  licenses = [
    Contract { ..on_tv1, streaming: Streaming { days: 7, take_down_hours: 6 } },
    Contract { ..on_tv1, id: "B", channels: ["TV2"], streaming: Streaming { days: 7 } },
    Contract {
      ..on_tv1,
      id: "C",
      episodes: [2],
      streaming: Streaming { days: 0, take_down_hours: 48 },
    },
  ]
  log = "{two_premieres}Jäätie,1,TV2,2027-02-01 21:00,2027-02-01 21:50,\n"
  stdout = """
    series  episode  license  opens             closes
    Jäätie  1        A        2027-01-04 21:00  2027-01-12 03:00
    Jäätie  1        B        2027-02-01 21:00  2027-02-08 21:00

    """
  expect_streaming(licenses, log, stdout)
}

test "online finds a breach only once the take-down hours are over" with scenarios {
  in_time = """
    Jäätie,1,2027-01-04 21:00,2027-02-04 04:00
    Jäätie,2,2027-01-11 21:00,2027-02-11 09:00
    """
  late_and_early = """
    Jäätie,1,2027-01-04 21:00,2027-02-05 04:00
    Jäätie,2,2027-01-11 15:00,2027-02-11 04:00
    """
  stdout = """
    2 breaches:
    row           series  episode  from              until             reason
    online.csv:3  Jäätie  2        2027-01-11 15:00  2027-01-11 21:00  not aired yet
    online.csv:2  Jäätie  1        2027-02-04 09:00  2027-02-05 04:00  window has closed

    """
  with_tool(() => {
    write_contracts([Contract { runs: 3, streaming: Streaming { days: 30, take_down_hours: 12 } }])
    write_log(two_premieres)
    write_listing(in_time)
    expect run_command("online contracts.json log.csv online.csv")
      == CommandResult { stdout: "no breaches\n" }

    write_listing(late_and_early)
    expect run_command("online contracts.json log.csv online.csv")
      == CommandResult { exit_code: 1, stdout }
  })
}

test "a scheduled window gets its take-down hours" with scenarios {
  log = """
    Jäätie,1,TV1,2027-01-04 21:00,2027-01-04 21:50,
    """
  schedule = """
    Jäätie,2,TV1,2027-01-11 21:00,2027-01-11 21:50
    """
  listing = """
    Jäätie,2,2027-01-11 21:00,2027-01-19 04:00
    """
  stdout = """
    1 breach:
    row           series  episode  from              until             reason
    online.csv:2  Jäätie  2        2027-01-19 03:00  2027-01-19 04:00  window has closed

    """
  with_tool(() => {
    write_contracts([Contract { runs: 3, streaming: Streaming { days: 7, take_down_hours: 6 } }])
    write_log(log)
    write_schedule(schedule)
    write_listing(listing)
    expect run_command("online contracts.json log.csv online.csv --schedule schedule.csv")
      == CommandResult { exit_code: 1, stdout }
  })
}

test "streaming and online both end take-down hours with the license" with scenarios {
  log = """
    Jäätie,1,TV1,2027-06-23 21:00,2027-06-23 21:50,
    Jäätie,2,TV1,2027-06-28 21:00,2027-06-28 21:50,
    """
  listing = """
    Jäätie,1,2027-06-23 21:00,2027-07-01 04:00
    Jäätie,2,2027-06-28 21:00,2027-07-01 04:00
    """
  streamed = """
    series  episode  license  opens             closes
    Jäätie  1        A        2027-06-23 21:00  2027-07-01 00:00
    Jäätie  2        A        2027-06-28 21:00  2027-07-01 00:00

    """
  breaches = """
    2 breaches:
    row           series  episode  from              until             reason
    online.csv:2  Jäätie  1        2027-07-01 00:00  2027-07-01 04:00  outside the license's dates
    online.csv:3  Jäätie  2        2027-07-01 00:00  2027-07-01 04:00  outside the license's dates

    """
  with_tool(() => {
    write_contracts([
      Contract {
        last_day: end_of_june,
        runs: 1,
        streaming: Streaming { days: 7, take_down_hours: 12 },
      },
    ])
    write_log(log)
    write_listing(listing)
    expect run_command("streaming contracts.json log.csv") == CommandResult { stdout: streamed }
    expect run_command("online contracts.json log.csv online.csv")
      == CommandResult { exit_code: 1, stdout: breaches }
  })
}

test "take-down hours that outlast the year 9999 grant streaming for good" with scenarios {
  streaming = Streaming { days: 1, take_down_hours: 99_999_999_999_999 }
  stdout = """
    series  episode  license  opens             closes
    Jäätie  1        A        2027-01-04 21:00  9999-12-31 24:00
    Jäätie  2        A        2027-01-11 21:00  9999-12-31 24:00

    """
  with_tool(() => {
    write_contracts([Contract { last_day: "9999-12-31", runs: 1, streaming }])
    write_log(two_premieres)
    write_listing("Jäätie,1,2027-01-04 21:00,\n")
    expect run_command("streaming contracts.json log.csv") == CommandResult { stdout }
    expect run_command("online contracts.json log.csv online.csv")
      == CommandResult { stdout: "no breaches\n" }
  })
}

test "negative take-down hours are refused with their place" with scenarios {
  problem = `"[0].streaming.take_down_hours": must be at least 0, and not too large`
  with_tool(() => {
    write_contracts([Contract { runs: 3, streaming: Streaming { days: 30, take_down_hours: -1 } }])
    write_log(two_premieres)
    expect run_command("streaming contracts.json log.csv") == refused("contracts.json: {problem}")
  })
}
