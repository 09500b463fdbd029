// How other channels count while a program is split by news.
import server/scenarios { CommandResult, run_command }
import ../main {
  Contract, end_of_june, one_repeat, run_and_repeat, with_tool, write_contracts, write_log,
  write_schedule,
}

test "a news break doesn't make a delayed channel a free repeat" with scenarios {
  rows = """
    Jäätie,1,TV1,2027-01-04 21:00,2027-01-04 21:20,yes
    Jäätie,1,TV1,2027-01-04 21:30,2027-01-04 22:40,
    Jäätie,1,TV2,2027-01-04 22:00,2027-01-04 23:30,
    Jäätie,2,TV1,2027-01-11 21:00,2027-01-11 21:20,yes
    Jäätie,2,TV2,2027-01-11 21:22,2027-01-11 22:52,
    Jäätie,2,TV1,2027-01-11 21:30,2027-01-11 22:40,
    Jäätie,3,TV1,2027-01-18 21:00,2027-01-18 21:20,yes
    Jäätie,3,TV1,2027-01-18 21:30,2027-01-18 22:40,
    Jäätie,3,TV2,2027-01-18 22:40,2027-01-18 23:59,
    Jäätie,4,TV1,2027-01-25 21:00,2027-01-25 21:20,yes
    Jäätie,4,TV2,2027-01-25 21:22,2027-01-25 22:52,
    """
  stdout = """
    row         start             channel  series  episode  counted as
    log.csv:2   2027-01-04 21:00  TV1      Jäätie  1        A run 1: new run
    log.csv:3   2027-01-04 21:30  TV1      Jäätie  1        A run 1: resumed
    log.csv:4   2027-01-04 22:00  TV2      Jäätie  1        UNLICENSED: no runs left
    log.csv:5   2027-01-11 21:00  TV1      Jäätie  2        A run 1: new run
    log.csv:6   2027-01-11 21:22  TV2      Jäätie  2        UNLICENSED: no runs left
    log.csv:7   2027-01-11 21:30  TV1      Jäätie  2        A run 1: resumed
    log.csv:8   2027-01-18 21:00  TV1      Jäätie  3        A run 1: new run
    log.csv:9   2027-01-18 21:30  TV1      Jäätie  3        A run 1: resumed
    log.csv:10  2027-01-18 22:40  TV2      Jäätie  3        A run 1: free repeat
    log.csv:11  2027-01-25 21:00  TV1      Jäätie  4        A run 1: new run
    log.csv:12  2027-01-25 21:22  TV2      Jäätie  4        A run 1: free repeat

    """
  with_tool(() => {
    write_contracts([Contract { ..run_and_repeat, episodes: [1, 2, 3, 4] }])
    write_log(rows)
    expect run_command("log contracts.json log.csv") == CommandResult { exit_code: 1, stdout }
  })
}

test "a channel that starts during a break counts as the contract says" with scenarios {
  rows = """
    Jäätie,1,TV1,2027-01-04 21:00,2027-01-04 21:02,yes
    Jäätie,1,TV2,2027-01-04 21:03,2027-01-04 21:53,
    Jäätie,1,TV1,2027-01-04 21:15,2027-01-04 22:03,
    Kotiranta,1,TV1,2027-01-05 21:00,2027-01-05 21:02,yes
    Kotiranta,1,TV2,2027-01-05 21:03,2027-01-05 21:53,
    Kotiranta,1,TV1,2027-01-05 21:15,2027-01-05 22:03,
    Kotiranta,2,TV1,2027-01-12 21:00,2027-01-12 21:20,yes
    Kotiranta,2,TV1,2027-01-12 21:30,2027-01-12 21:50,yes
    Kotiranta,2,TV2,2027-01-12 22:00,2027-01-12 23:00,
    Kotiranta,2,TV1,2027-01-12 22:20,2027-01-12 22:40,
    """
  stdout = """
    row         start             channel  series     episode  counted as
    log.csv:2   2027-01-04 21:00  TV1      Jäätie     1        A run 1: new run
    log.csv:3   2027-01-04 21:03  TV2      Jäätie     1        A run 2: new run
    log.csv:4   2027-01-04 21:15  TV1      Jäätie     1        A run 1: resumed
    log.csv:5   2027-01-05 21:00  TV1      Kotiranta  1        B run 1: new run
    log.csv:6   2027-01-05 21:03  TV2      Kotiranta  1        B run 1: simulcast
    log.csv:7   2027-01-05 21:15  TV1      Kotiranta  1        B run 1: resumed
    log.csv:8   2027-01-12 21:00  TV1      Kotiranta  2        B run 1: new run
    log.csv:9   2027-01-12 21:30  TV1      Kotiranta  2        B run 1: resumed
    log.csv:10  2027-01-12 22:00  TV2      Kotiranta  2        B run 2: new run
    log.csv:11  2027-01-12 22:20  TV1      Kotiranta  2        B run 1: resumed

    """
  jaatie = Contract { ..run_and_repeat, runs: 2 }
  kotiranta = Contract { ..jaatie, id: "B", series: "Kotiranta", simulcast: "one_run" }
  with_tool(() => {
    write_contracts([jaatie, kotiranta])
    write_log(rows)
    expect run_command("log contracts.json log.csv") == CommandResult { stdout }
  })
}

test "check finds a channel that's planned for during a resumed part" with scenarios {
  rows = """
    Jäätie,1,TV1,2027-01-04 21:00,2027-01-04 21:20,yes
    Jäätie,1,TV1,2027-01-04 21:30,2027-01-04 22:40,
    """
  schedule = """
    Jäätie,1,TV2,2027-01-04 22:00,2027-01-04 23:30,
    Jäätie,1,TV2,2027-01-05 14:00,2027-01-05 15:30,
    """
  stdout = """
    1 breach:
    row             start             channel  series  episode  reason
    schedule.csv:2  2027-01-04 22:00  TV2      Jäätie  1        no runs left

    """
  with_tool(() => {
    write_contracts([Contract { ..run_and_repeat, simulcast: "one_run" }])
    write_log(rows)
    write_schedule(schedule, ["interrupted"])
    expect run_command("check contracts.json log.csv schedule.csv")
      == CommandResult { exit_code: 1, stdout }
  })
}

test "two licenses that wait for one rest are both on, unless it names one" with scenarios {
  a = Contract { last_day: end_of_june, runs: 2, free_repeats: one_repeat }
  b = Contract { id: "B", runs: 2, free_repeats: one_repeat }
  log = """
    Jäätie,1,TV1,2027-01-04 19:00,2027-01-04 19:20,yes,A
    Jäätie,1,TV1,2027-01-04 19:30,2027-01-04 19:50,yes,B
    Jäätie,1,TV2,2027-01-04 20:00,2027-01-04 20:50,,B
    Jäätie,1,TV1,2027-01-04 21:00,2027-01-04 21:30,,
    Jäätie,2,TV1,2027-01-11 19:00,2027-01-11 19:20,yes,A
    Jäätie,2,TV1,2027-01-11 19:30,2027-01-11 19:50,yes,B
    Jäätie,2,TV2,2027-01-11 20:00,2027-01-11 20:50,,B
    Jäätie,2,TV1,2027-01-11 21:00,2027-01-11 21:30,,A
    """
  stdout = """
    row        start             channel  series  episode  counted as
    log.csv:2  2027-01-04 19:00  TV1      Jäätie  1        A run 1: new run
    log.csv:3  2027-01-04 19:30  TV1      Jäätie  1        B run 1: new run
    log.csv:4  2027-01-04 20:00  TV2      Jäätie  1        B run 2: new run
    log.csv:5  2027-01-04 21:00  TV1      Jäätie  1        A run 1: resumed
    log.csv:6  2027-01-11 19:00  TV1      Jäätie  2        A run 1: new run
    log.csv:7  2027-01-11 19:30  TV1      Jäätie  2        B run 1: new run
    log.csv:8  2027-01-11 20:00  TV2      Jäätie  2        B run 1: free repeat
    log.csv:9  2027-01-11 21:00  TV1      Jäätie  2        A run 1: resumed

    """
  with_tool(() => {
    write_contracts([a, b])
    write_log(log, ["license"])
    expect run_command("log contracts.json log.csv") == CommandResult { stdout }
  })
}

test "a simulcast has to start while the airing is on, if only in a break" with scenarios {
  jaatie = Contract { episodes: [1], runs: 1, simulcast: "one_run" }
  kotiranta = Contract {
    id: "B",
    series: "Kotiranta",
    runs: 1,
    simulcast: "one_run",
    simulcast_within_minutes: 60,
  }

  log = """
    Jäätie,1,TV1,2027-01-04 21:00,2027-01-04 21:20,yes
    Jäätie,1,TV2,2027-01-04 21:41,2027-01-04 21:44,
    Jäätie,1,TV1,2027-01-04 21:45,2027-01-04 22:15,
    Kotiranta,1,TV1,2027-01-05 20:00,2027-01-05 21:10,
    Kotiranta,1,TV2,2027-01-05 21:00,2027-01-05 22:10,
    Kotiranta,2,TV1,2027-01-12 20:00,2027-01-12 20:50,
    Kotiranta,2,TV2,2027-01-12 21:00,2027-01-12 21:50,
    """
  stdout = """
    row        start             channel  series     episode  counted as
    log.csv:2  2027-01-04 21:00  TV1      Jäätie     1        A run 1: new run
    log.csv:3  2027-01-04 21:41  TV2      Jäätie     1        A run 1: simulcast
    log.csv:4  2027-01-04 21:45  TV1      Jäätie     1        A run 1: resumed
    log.csv:5  2027-01-05 20:00  TV1      Kotiranta  1        B run 1: new run
    log.csv:6  2027-01-05 21:00  TV2      Kotiranta  1        B run 1: simulcast
    log.csv:7  2027-01-12 20:00  TV1      Kotiranta  2        B run 1: new run
    log.csv:8  2027-01-12 21:00  TV2      Kotiranta  2        UNLICENSED: no runs left

    """
  with_tool(() => {
    write_contracts([jaatie, kotiranta])
    write_log(log)
    expect run_command("log contracts.json log.csv") == CommandResult { exit_code: 1, stdout }
  })
}
