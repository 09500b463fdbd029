// Which license and run pay for a row, with and without a name on it.
import server/scenarios { CommandResult, run_command, write_file }
import ../main {
  Contract, Repeats, Streaming, end_of_june, one_repeat, thirty_days, with_tool, write_contracts,
  write_listing, write_log, write_schedule,
}

// Two licenses for one episode, of which A ends first.
const wide_a: Contract = Contract { episodes: [1], last_day: end_of_june, runs: 1 }
const narrow_a: Contract = Contract { ..wide_a, channels: ["TV1"] }
const wide_b: Contract = Contract { id: "B", episodes: [1], runs: 1 }
const narrow_b: Contract = Contract { ..wide_b, channels: ["TV1"] }

const wide_then_narrow: List<Contract> = [
  Contract { ..wide_a, streaming: Streaming { days: 7 } },
  Contract { ..narrow_b, streaming: thirty_days },
]

test "naming the license of an earlier row leaves the other's run for a later one" with scenarios {
  rows = """
    Jäätie,1,TV1,2027-01-04 21:00,2027-01-04 21:50,,B
    Jäätie,1,TV2,2027-03-01 21:00,2027-03-01 21:50,,
    """
  counted = """
    row        start             channel  series  episode  counted as
    log.csv:2  2027-01-04 21:00  TV1      Jäätie  1        B run 1: new run
    log.csv:3  2027-03-01 21:00  TV2      Jäätie  1        A run 1: new run

    """
  streamed = """
    series  episode  license  opens             closes
    Jäätie  1        A        2027-03-01 21:00  2027-03-08 21:00
    Jäätie  1        B        2027-01-04 21:00  2027-02-03 21:00

    """
  with_tool(() => {
    write_contracts(wide_then_narrow)
    write_log(rows, ["license"])
    expect run_command("log contracts.json log.csv") == CommandResult { stdout: counted }
    expect run_command("streaming contracts.json log.csv") == CommandResult { stdout: streamed }
  })
}

test "rows that name nothing join, resume and repeat a named row's airing" with scenarios {
  b = Contract { ..wide_b, simulcast: "one_run", free_repeats: one_repeat }
  rows = """
    Jäätie,1,TV1,2027-01-04 21:00,2027-01-04 21:20,yes,b
    Jäätie,1,TV2,2027-01-04 21:00,2027-01-04 21:50,,
    Jäätie,1,TV1,2027-01-04 21:45,2027-01-04 22:15,,
    Jäätie,1,TV1,2027-01-05 14:00,2027-01-05 14:50,,B
    Jäätie,1,TV1,2027-02-01 21:00,2027-02-01 21:50,,
    """
  stdout = """
    row        start             channel  series  episode  counted as
    log.csv:2  2027-01-04 21:00  TV1      Jäätie  1        B run 1: new run
    log.csv:3  2027-01-04 21:00  TV2      Jäätie  1        B run 1: simulcast
    log.csv:4  2027-01-04 21:45  TV1      Jäätie  1        B run 1: resumed
    log.csv:5  2027-01-05 14:00  TV1      Jäätie  1        B run 1: free repeat
    log.csv:6  2027-02-01 21:00  TV1      Jäätie  1        A run 1: new run

    """
  with_tool(() => {
    write_contracts([narrow_a, b])
    write_log(rows, ["license"])
    expect run_command("log contracts.json log.csv") == CommandResult { stdout }
  })
}

test "a named row that its license misses gets that license's reason" with scenarios {
  b = Contract { ..wide_b, episodes: [1, 2], runs: 5 }
  rows = """
    Jäätie,1,TV1,2027-01-04 21:00,2027-01-04 21:50,,
    Jäätie,1,TV1,2027-02-01 21:00,2027-02-01 21:50,,A
    Jäätie,1,TV2,2027-03-01 21:00,2027-03-01 21:50,,A
    Jäätie,2,TV1,2027-04-01 21:00,2027-04-01 21:50,,A
    Jäätie,1,TV1,2027-05-01 21:00,2027-05-01 21:50,,C
    Jäätie,1,TV1,2027-07-01 21:00,2027-07-01 21:50,,A
    """
  stdout = """
    series  episode  license  last day    runs  used  left  lapsed
    Jäätie  1        A        2027-06-30     1     1     0       0
    Jäätie  1        B        2027-12-31     5     0     5       0
    Jäätie  2        B        2027-12-31     5     0     5       0

    5 unlicensed:
    row        start             channel  series  episode  reason
    log.csv:3  2027-02-01 21:00  TV1      Jäätie  1        no runs left
    log.csv:4  2027-03-01 21:00  TV2      Jäätie  1        not a licensed channel
    log.csv:5  2027-04-01 21:00  TV1      Jäätie  2        no license of that name has this episode
    log.csv:6  2027-05-01 21:00  TV1      Jäätie  1        no license of that name has this episode
    log.csv:7  2027-07-01 21:00  TV1      Jäätie  1        outside the license's dates

    """
  with_tool(() => {
    write_contracts([narrow_a, b])
    write_log(rows, ["license"])
    expect run_command("left contracts.json log.csv --today 2027-08-01")
      == CommandResult { exit_code: 1, stdout }
  })
}

test "a named row doesn't take another license's free repeat" with scenarios {
  a = Contract { ..narrow_a, free_repeats: one_repeat }
  rows = """
    Jäätie,1,TV1,2027-01-04 21:00,2027-01-04 21:50,,
    Jäätie,1,TV1,2027-01-05 14:00,2027-01-05 14:50,,B
    Jäätie,1,TV1,2027-01-05 23:00,2027-01-05 23:50,,B
    Jäätie,1,TV1,2027-01-06 14:00,2027-01-06 14:50,,
    """
  stdout = """
    row        start             channel  series  episode  counted as
    log.csv:2  2027-01-04 21:00  TV1      Jäätie  1        A run 1: new run
    log.csv:3  2027-01-05 14:00  TV1      Jäätie  1        B run 1: new run
    log.csv:4  2027-01-05 23:00  TV1      Jäätie  1        UNLICENSED: no runs left
    log.csv:5  2027-01-06 14:00  TV1      Jäätie  1        A run 1: free repeat

    """
  with_tool(() => {
    write_contracts([a, narrow_b])
    write_log(rows, ["license"])
    expect run_command("log contracts.json log.csv") == CommandResult { exit_code: 1, stdout }
  })
}

test "a schedule may name licenses, but that frees no run which the log has spent" with scenarios {
  both = """
    License;series;episode;channel;start;end
    B;Jäätie;1;TV1;2027-01-04 21:00;2027-01-04 21:50
    ;Jäätie;1;TV2;2027-03-01 21:00;2027-03-01 21:50
    """
  march = """
    Jäätie,1,TV2,2027-03-01 21:00,2027-03-01 21:50,A
    """
  stdout = """
    1 breach:
    row         start             channel  series  episode  reason
    plan.csv:2  2027-03-01 21:00  TV2      Jäätie  1        no runs left

    """
  with_tool(() => {
    write_contracts(wide_then_narrow)
    write_log("")
    write_file("plan.csv", both)
    expect run_command("check contracts.json log.csv plan.csv")
      == CommandResult { stdout: "no breaches\n" }

    write_log("Jäätie,1,TV1,2027-01-04 21:00,2027-01-04 21:50,\n")
    write_schedule(march, ["license"], name: "plan.csv")
    expect run_command("check contracts.json log.csv plan.csv")
      == CommandResult { exit_code: 1, stdout }
  })
}

test "a row that names another license isn't the rest of a cut-off part" with scenarios {
  a = Contract { ..wide_a, runs: 2, simulcast: "one_run" }
  rows = """
    Jäätie,1,TV1,2027-01-04 21:00,2027-01-04 21:20,yes,
    Jäätie,1,TV1,2027-01-04 21:45,2027-01-04 22:15,,B
    Jäätie,1,TV2,2027-01-04 21:45,2027-01-04 22:15,,
    """
  stdout = """
    row        start             channel  series  episode  counted as
    log.csv:2  2027-01-04 21:00  TV1      Jäätie  1        A run 1: new run
    log.csv:3  2027-01-04 21:45  TV1      Jäätie  1        B run 1: new run
    log.csv:4  2027-01-04 21:45  TV2      Jäätie  1        A run 2: new run

    """
  with_tool(() => {
    write_contracts([a, narrow_b])
    write_log(rows, ["license"])
    expect run_command("log contracts.json log.csv") == CommandResult { stdout }
  })
}

test "under a misspelled heading, a license without streaming terms pays" with scenarios {
  stdout = """
    1 breach:
    row           series  episode  from              until             reason
    online.csv:2  Jäätie  1        2027-01-04 21:00  2027-02-03 21:00  not aired yet

    """
  with_tool(() => {
    write_contracts([wide_a, Contract { ..wide_b, streaming: thirty_days }])
    write_log("Jäätie,1,TV1,2027-01-04 21:00,2027-01-04 21:50,,B", [
      each("licence", "license\u{a0}"),
    ])
    write_listing("Jäätie,1,2027-01-04 21:00,2027-02-03 21:00")
    expect run_command("online contracts.json log.csv online.csv")
      == CommandResult { exit_code: 1, stdout }
  })
}

test "a free repeat is always taken, so a longer window can cause a breach" with scenarios {
  jaatie = Contract { episodes: [1], runs: 2, free_repeats: Repeats { count: 2, within_hours: 24 } }
  kotiranta = Contract {
    ..jaatie,
    id: "B",
    series: "Kotiranta",
    free_repeats: Repeats { count: 2, within_hours: 48 },
  }

  log = """
    Jäätie,1,TV1,2027-01-04 21:00,2027-01-04 21:50,
    Kotiranta,1,TV1,2027-01-05 21:00,2027-01-05 21:50,
    """
  schedule = """
    series|episode|channel|start|end
    Jäätie|1|TV1|2027-01-06 14:00|2027-01-06 14:50
    Jäätie|1|TV1|2027-01-06 22:00|2027-01-06 22:50
    Jäätie|1|TV2|2027-01-06 22:00|2027-01-06 22:50
    Kotiranta|1|TV1|2027-01-07 14:00|2027-01-07 14:50
    Kotiranta|1|TV1|2027-01-07 22:00|2027-01-07 22:50
    Kotiranta|1|TV2|2027-01-07 22:00|2027-01-07 22:50
    """
  stdout = """
    1 breach:
    row             start             channel  series     episode  reason
    schedule.csv:7  2027-01-07 22:00  TV2      Kotiranta  1        no runs left

    """
  with_tool(() => {
    write_contracts([jaatie, kotiranta])
    write_log(log)
    write_file("schedule.csv", schedule)
    expect run_command("check contracts.json log.csv schedule.csv")
      == CommandResult { exit_code: 1, stdout }
  })
}

test "of channels that start together, the first by name chooses the license" with scenarios {
  a = Contract { channels: ["TV1"], last_day: end_of_june, runs: 1 }
  b = Contract { id: "B", runs: 1, simulcast: "one_run" }
  log = """
    Jäätie,1,TV2,2027-01-04 21:00,2027-01-04 21:50,,B
    Jäätie,1,TV1,2027-01-04 21:00,2027-01-04 21:50,,
    Jäätie,2,TV2,2027-01-11 21:00,2027-01-11 21:50,,
    Jäätie,2,TV1,2027-01-11 21:00,2027-01-11 21:50,,B
    """
  stdout = """
    row        start             channel  series  episode  counted as
    log.csv:3  2027-01-04 21:00  TV1      Jäätie  1        A run 1: new run
    log.csv:2  2027-01-04 21:00  TV2      Jäätie  1        B run 1: new run
    log.csv:5  2027-01-11 21:00  TV1      Jäätie  2        B run 1: new run
    log.csv:4  2027-01-11 21:00  TV2      Jäätie  2        B run 1: simulcast

    """
  with_tool(() => {
    write_contracts([a, b])
    write_log(log, ["license"])
    expect run_command("log contracts.json log.csv") == CommandResult { stdout }
  })
}
