// What the tests in commands/ share. They run the real main on a simulated machine.
import json { Json }
import server/scenarios { CommandResult, write_file }

pub const contracts_json: Str = embed "../example/contracts.json"
pub const log_csv: Str = embed "../example/log.csv"
pub const schedule_csv: Str = embed "../example/schedule.csv"
const online_csv: Str = embed "../example/online.csv"

// A contract as the desk enters it. A clause that's none is left out of the file.
pub data Contract is Json {
  id: Text = "A",
  series: Text = "Jäätie",
  episodes: List<Int> = [1, 2],
  channels: List<Text> = ["TV1", "TV2"],
  first_day: Text = "2027-01-01",
  last_day: Text = "2027-12-31",
  runs: Int,
  free_repeats: Repeats? = none,
  simulcast: Text? = none,
  simulcast_within_minutes: Int? = none,
  streaming: Streaming? = none,
}

pub data Repeats { count: Int, within_hours: Int }
pub data Streaming { days: Int, opened_by: Text? = none, take_down_hours: Int? = none }

pub const end_of_june: Str = "2027-06-30"
pub const one_repeat: Repeats = Repeats { count: 1, within_hours: 48 }
pub const thirty_days: Streaming = Streaming { days: 30 }

pub const run_and_repeat: Contract = Contract {
  runs: 1,
  free_repeats: one_repeat,
  streaming: thirty_days,
}

pub const planning_commands: List<Text> = [
  "online contracts.json log.csv online.csv",
  "streaming contracts.json log.csv",
]

// The machine starts with the files in example/, and a test writes over those that it needs to.
pub fn with_tool(scene: fn()) {
  files = [
    ("contracts.json", contracts_json),
    ("log.csv", log_csv),
    ("schedule.csv", schedule_csv),
    ("online.csv", online_csv),
  ]
  scenarios.run(main, autostart: false, files: files.map(x => (x.0, x.1.bytes)), scene)
}

pub fn write_contracts(contracts: [Contract]) {
  write_file("contracts.json", json.encode(contracts))
}

// These three put the required headings above the rows, followed by any `extra` ones.
pub fn write_log(rows: Str, extra: [Str] = []) {
  write_csv("log.csv", "series,episode,channel,start,end,interrupted", extra, rows)
}

pub fn write_schedule(rows: Str, extra: [Str] = [], name: Str = "schedule.csv") {
  write_csv(name, "series,episode,channel,start,end", extra, rows)
}

pub fn write_listing(rows: Str, extra: [Str] = []) {
  write_csv("online.csv", "series,episode,opens,closes", extra, rows)
}

fn write_csv(name: Str, required: Str, extra: [Str], rows: Str) {
  write_file(name, "{required}{extra.map(heading => ",{heading}").join("")}\n{rows}")
}

pub fn refused(message: Str) -> CommandResult {
  CommandResult { exit_code: 2, stderr: "runs: {message}\n" }
}
