import ./samples { name, period }

const plain: Str = """
  [\{"id": "A", "series": "Sorjonen", "episodes": [1, "2b"], "channels": ["TV1"], "runs": 2,
    "first_day": "2027-01-01", "last_day": "2027-01-02"}]
  """

fn with_clauses(clauses: Str) -> Text { plain.replace(`"runs": 2`, clauses) }

fn refusal(source: Str) -> Text {
  _ = parse(source) catch e { return "{e}" }
  "accepted"
}

test "a contract with no clauses has no free repeats, shared runs or streaming" {
  terms = Terms { period: period(0h, 48h), channels: [name("TV1")], runs: 2 }
  expect parse(plain) == [
    License { id: name("A"), series: name("Sorjonen"), episodes: [name("1"), name("2b")], terms },
  ]
}

test "every clause is read" {
  source = with_clauses(
    `"runs": 3, "free_repeats": {"count": 2, "within_hours": 48}, "simulcast": "one_run", `
      + `"simulcast_within_minutes": 1, "resume_within_minutes": 90, `
      + `"streaming": {"days": 30, "opened_by": "first_run", "take_down_hours": 12}`
  )
  expect parse(source)[0].terms == Terms {
    period: period(0h, 48h),
    channels: [name("TV1")],
    runs: 3,
    free_repeats: FreeRepeats { count: 2, window: 48h },
    simulcast: :one_run,
    simulcast_within: 1m,
    resume_within: 90m,
    streaming: Streaming { days: 30, opened_by: :first_run, take_down_hours: 12 },
  }
}

test "a mistake is refused, and the message says where it is" {
  expect refusal(with_clauses(`"runs": -1`)) == `"[0].runs": must be at least 0, and not too large`
  expect refusal(with_clauses(`"runs": 1, "free_repeat": {}`))
    == `"[0]": line 1: free_repeat isn't allowed here. Did you mean free_repeats?`
  expect refusal(plain.replace("2027-01-02", "2026-12-31"))
    == `"[0]": has its last_day before its first_day`
  expect refusal(plain.replace(`["TV1"]`, "[]")) == `"[0].channels": can't be empty`
  expect refusal(plain.replace("Sorjonen", " ")) == `"[0].series": can't be blank`
}

fn with_streaming(fields: Str) -> Text { with_clauses("\"runs\": 2, \"streaming\": \{{fields}}") }

test "take-down hours are 0 by default" {
  expect parse(with_streaming(`"days": 30`))
    == parse(with_streaming(`"days": 30, "take_down_hours": 0`))
}

test "take-down hours are refused as days are" {
  value = each("-1", "1.5", `"12"`, "true", "null", "[12]", "99999999999999999999")
  for_days = refusal(with_streaming("\"days\": {value}"))
  expect for_days.contains("streaming.days")
  expect refusal(with_streaming("\"days\": 30, \"take_down_hours\": {value}"))
    == for_days.replace("days", "take_down_hours")
}

test "any two days are read or refused" (first: Date, last: Date) {
  source = plain
    .replace(`"first_day": "2027-01-01"`, "\"first_day\": \"{first}\"")
    .replace(`"last_day": "2027-01-02"`, "\"last_day\": \"{last}\"")
  expect (refusal(source) == "accepted") == (first <= last)
}
