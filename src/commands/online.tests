// What `online` finds in a listing, and how `--schedule` changes the periods.
import server/scenarios { CommandResult, run_command, write_file }
import ../main {
  Contract, Repeats, Streaming, end_of_june, log_csv, one_repeat, planning_commands, thirty_days,
  with_tool, write_contracts, write_listing, write_log, write_schedule,
}

test "online passes rows within their periods, whatever is unlicensed" with scenarios {
  log = """
    Jäätie,1,TV1,2027-01-04 21:00,2027-01-04 21:50,
    Jäätie,1,TV2,2027-01-06 14:00,2027-01-06 14:50,
    Jäätie,2,Teema,2027-01-11 21:00,2027-01-11 21:50,
    """
  listing = """
    Jäätie,1,2027-01-04 21:00,2027-02-05 14:00
    JÄÄTIE,1,2027-01-10 00:00,2027-01-20 00:00
    """
  with_tool(() => {
    write_contracts([
      Contract { last_day: end_of_june, runs: 2, free_repeats: one_repeat, streaming: thirty_days },
    ])
    write_log(log)
    write_listing(listing)
    expect run_command("online contracts.json log.csv online.csv")
      == CommandResult { stdout: "no breaches\n" }
  })
}

test "online lists what went up early, stayed up late or is never taken down" with scenarios {
  log = """
    Jäätie,1,TV1,2027-01-04 21:00,2027-01-04 21:50,
    Jäätie,2,TV1,2027-06-20 21:00,2027-06-20 21:50,
    """
  listing = """
    Jäätie,2,2027-06-20 21:00,2027-07-20 21:00
    Jäätie,1,2027-01-04 06:00,
    """
  stdout = """
    4 breaches:
    row           series  episode  from              until             reason
    online.csv:3  Jäätie  1        2027-01-04 06:00  2027-01-04 21:00  not aired yet
    online.csv:3  Jäätie  1        2027-02-03 21:00  2027-07-01 00:00  window has closed
    online.csv:2  Jäätie  2        2027-07-01 00:00  2027-07-20 21:00  outside the license's dates
    online.csv:3  Jäätie  1        2027-07-01 00:00  no end            outside the license's dates

    """
  with_tool(() => {
    write_contracts([Contract { last_day: end_of_june, runs: 2, streaming: thirty_days }])
    write_log(log)
    write_listing(listing)
    expect run_command("online contracts.json log.csv online.csv")
      == CommandResult { exit_code: 1, stdout }
  })
}

test "online finds the gap between two windows, by the Finnish clock" with scenarios {
  log = """
    Jäätie,1,TV1,2027-03-22 21:00,2027-03-22 21:50,
    Jäätie,1,Teema,2027-04-01 21:00,2027-04-01 21:50,
    Jäätie,1,TV2,2027-04-10 14:00,2027-04-10 14:50,
    """
  listing = """
    Jäätie,1,2027-03-22T19:00+00:00,2027-04-17 14:00
    """
  stdout = """
    1 breach:
    row           series  episode  from              until             reason
    online.csv:2  Jäätie  1        2027-03-29 21:00  2027-04-10 14:00  window has closed

    """
  with_tool(() => {
    write_contracts([Contract { last_day: end_of_june, runs: 2, streaming: Streaming { days: 7 } }])
    write_log(log)
    write_listing(listing)
    expect run_command("online contracts.json log.csv online.csv")
      == CommandResult { exit_code: 1, stdout }
  })
}

test "a listing's row may use a renewal that has aired, unless it names another license"
    with scenarios {
  log = """
    Jäätie,1,TV1,2027-06-10 21:00,2027-06-10 21:50,,
    Jäätie,2,TV1,2027-06-11 21:00,2027-06-11 21:50,,
    Jäätie,1,TV1,2027-06-25 21:00,2027-06-25 21:50,,B
    """
  listing = """
    Jäätie,1,2027-06-10 21:00,2027-07-25 21:00,
    Jäätie,2,2027-06-11 21:00,2027-07-11 21:00,
    Jäätie,1,2027-06-10 21:00,2027-07-10 21:00,a
    Jäätie,1,2027-06-10 21:00,2027-07-10 21:00,B
    """
  stdout = """
    4 breaches:
    row           series  episode  from              until             reason
    online.csv:5  Jäätie  1        2027-06-10 21:00  2027-06-15 00:00  outside the license's dates
    online.csv:5  Jäätie  1        2027-06-15 00:00  2027-06-25 21:00  not aired yet
    online.csv:3  Jäätie  2        2027-07-01 00:00  2027-07-11 21:00  not aired yet
    online.csv:4  Jäätie  1        2027-07-01 00:00  2027-07-10 21:00  outside the license's dates

    """
  with_tool(() => {
    write_contracts([
      Contract { last_day: end_of_june, runs: 2, streaming: thirty_days },
      Contract { id: "B", first_day: "2027-06-15", runs: 2, streaming: thirty_days },
    ])
    write_log(log, ["license"])
    write_listing(listing, ["license"])
    expect run_command("online contracts.json log.csv online.csv")
      == CommandResult { exit_code: 1, stdout }
  })
}

test "online says when there are no streaming rights, or no such license" with scenarios {
  log = """
    Jäätie,1,TV1,2027-01-04 21:00,2027-01-04 21:50,
    """
  listing = """
    series;episode;opens;closes;license;note
    jäätie;1;2027-01-04 21:00;2027-01-11 21:00;;catch-up
    Jäätie;3;2027-01-04 21:00;;;
    Jäätie;1;2027-01-02 12:00;2027-01-03 12:00;Z;
    """
  stdout = """
    3 breaches:
    row           series  episode  from              until             reason
    online.csv:4  Jäätie  1        2027-01-02 12:00  2027-01-03 12:00  no license of that name has this episode
    online.csv:2  jäätie  1        2027-01-04 21:00  2027-01-11 21:00  no streaming rights
    online.csv:3  Jäätie  3        2027-01-04 21:00  no end            no license has this episode

    """
  with_tool(() => {
    write_contracts([Contract { last_day: end_of_june, runs: 2 }])
    write_log(log)
    write_file("online.csv", listing)
    expect run_command("online contracts.json log.csv online.csv")
      == CommandResult { exit_code: 1, stdout }
  })
}

test "online ends a breach at the end of the calendar only if its row ends there" with scenarios {
  listing = """
    Jäätie,2,2027-01-11 21:00,
    Jäätie,2,2027-01-11 21:00,9999-12-31 24:00
    """
  stdout = """
    2 breaches:
    row           series  episode  from              until             reason
    online.csv:2  Jäätie  2        2027-02-10 21:00  no end            window has closed
    online.csv:3  Jäätie  2        2027-02-10 21:00  9999-12-31 24:00  window has closed

    """
  endless = Contract {
    episodes: [1, 2, 3],
    last_day: "9999-12-31",
    runs: 2,
    free_repeats: Repeats { ..one_repeat, count: 2 },
    simulcast: "one_run",
    streaming: thirty_days,
  }

  with_tool(() => {
    write_contracts([endless])
    write_listing(listing)
    expect run_command("online contracts.json log.csv online.csv")
      == CommandResult { exit_code: 1, stdout }
  })
}

test "a schedule opens windows, apart from its rows that would be unlicensed" with scenarios {
  log = """
    Jäätie,1,TV1,2027-01-04 21:00,2027-01-04 21:50,
    """
  schedule = """
    Jäätie,1,TV2,2027-02-01 21:00,2027-02-01 21:50
    Jäätie,2,TV1,2027-06-14 21:00,2027-06-14 21:50
    """
  listing = """
    Jäätie,1,2027-01-04 21:00,2027-03-03 21:00
    Jäätie,2,2027-06-14 21:00,2027-07-01 00:00
    """
  breaches = """
    1 breach:
    row           series  episode  from              until             reason
    online.csv:2  Jäätie  1        2027-02-03 21:00  2027-03-03 21:00  window has closed

    """
  streamed = """
    series  episode  license  opens             closes
    Jäätie  1        A        2027-01-04 21:00  2027-02-03 21:00
    Jäätie  2        A        2027-06-14 21:00  2027-07-01 00:00

    """
  with_tool(() => {
    write_contracts([Contract { last_day: end_of_june, runs: 1, streaming: thirty_days }])
    write_log(log)
    write_schedule(schedule)
    write_listing(listing)
    expect run_command("online contracts.json log.csv online.csv --schedule schedule.csv")
      == CommandResult { exit_code: 1, stdout: breaches }
    expect run_command("streaming contracts.json log.csv --schedule schedule.csv")
      == CommandResult { stdout: streamed }
  })
}

test "a schedule gives the answer that its rows give in the log" with scenarios {
  // Episode 2 gets a second run. Episode 1's logged run is taken by an earlier one.
  rows = """
    Jäätie,2,TV1,2027-06-27 21:00,2027-06-27 21:50,
    Jäätie,1,TV1,2027-01-01 21:00,2027-01-01 21:50,
    Jäätie,1,TV1,2027-01-02 21:00,2027-01-02 21:50,
    """
  with_tool(() => {
    write_schedule(rows, ["interrupted"])
    for command in planning_commands {
      write_file("log.csv", log_csv)
      planned = run_command("{command} --schedule schedule.csv")
      expect planned != run_command(command) and planned.stderr == ""

      write_file("log.csv", log_csv + rows)
      expect planned == run_command(command)
    }
  })
}
