// How runs are counted across a clock change, and across a renewal's midnight.
import server/scenarios { CommandResult, run_command, write_file }
import ../main { Contract, Repeats, end_of_june, with_tool, write_contracts, write_log }

test "a repeat window is elapsed time when the clocks go back" with scenarios {
  log = """
    series\tepisode\tchannel\tstart\tend\tinterrupted
    Jäätie\t1\tTV1\t2027-10-30 20:00\t2027-10-30 20:50\tno
    Jäätie\t2\tTV1\t2027-10-30 21:00\t2027-10-30 21:50\tno
    Jäätie\t2\tTV2\t2027-10-31 03:30+03:00\t2027-10-31 03:20+02:00\tno
    Jäätie\t1\tTV1\t2027-10-31 19:00\t2027-10-31 19:50\tno
    Jäätie\t2\tTV1\t2027-10-31 20:00:01\t2027-10-31 20:50\tno
    """
  stdout = """
    row        start                   channel  series  episode  counted as
    log.csv:2  2027-10-30 20:00        TV1      Jäätie  1        A run 1: new run
    log.csv:3  2027-10-30 21:00        TV1      Jäätie  2        A run 1: new run
    log.csv:4  2027-10-31 03:30+03:00  TV2      Jäätie  2        A run 1: free repeat
    log.csv:5  2027-10-31 19:00        TV1      Jäätie  1        A run 1: free repeat
    log.csv:6  2027-10-31 20:00:01     TV1      Jäätie  2        A run 2: new run

    """
  with_tool(() => {
    write_contracts([Contract { runs: 2, free_repeats: Repeats { count: 2, within_hours: 24 } }])
    write_file("log.csv", log)
    expect run_command("log contracts.json log.csv") == CommandResult { stdout }
  })
}

test "each part has to be within one license's dates, and episode 01 isn't 1" with scenarios {
  a = Contract { last_day: end_of_june, runs: 2 }
  b = Contract { id: "B", first_day: "2027-07-01", runs: 2 }
  log = """
    Jäätie,1,TV1,2027-06-30 23:30,2027-07-01 00:20,
    Jäätie,2,TV2,2027-06-30 23:30,2027-06-30 23:50,yes
    Jäätie,2,TV2,2027-07-01 00:10,2027-07-01 00:40,
    Jäätie,01,TV1,2027-07-05 21:00,2027-07-05 21:50,
    """
  stdout = """
    series  episode  license  last day    runs  used  left  lapsed
    Jäätie  1        A        2027-06-30     2     0     0       2
    Jäätie  1        B        2027-12-31     2     0     2       0
    Jäätie  2        A        2027-06-30     2     1     0       1
    Jäätie  2        B        2027-12-31     2     1     1       0

    2 unlicensed:
    row        start             channel  series  episode  reason
    log.csv:2  2027-06-30 23:30  TV1      Jäätie  1        outside the license's dates
    log.csv:5  2027-07-05 21:00  TV1      Jäätie  01       no license has this episode

    """
  with_tool(() => {
    write_contracts([a, b])
    write_log(log)
    expect run_command("left contracts.json log.csv --today 2027-07-06")
      == CommandResult { exit_code: 1, stdout }
  })
}
