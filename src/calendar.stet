// Stretches of time, and the Finnish clock by which contracts and logs are written.

pub module

import time { Date }
import tzdata
import zone

const finland = tzdata.load("Europe/Helsinki") else panic("the tz database has Helsinki")

// Perpetual licenses are often entered as ending on 9999-12-31, which has no next date.
const end_of_calendar = finland.start_of_day(Date { year: 9999, month: 12, day: 31 }) + 24h
const start_of_calendar = finland.start_of_day(Date { year: 0, month: 1, day: 1 })

// The time from `start` up to, but not including, `end`.
pub data Period { start: Moment, end: Moment } where start < end, "has to end after it starts"

pub fn Period.between(start: Moment, end: Moment) -> Period? {
  if start < end { Period { start, end } } else { none }
}

pub fn Period.contains(self, other: Period) -> Bool { @start <= other.start and other.end <= @end }

pub spec fn Period.has_ended(self, moment: Moment) -> Bool {
  @end <= moment and @end < end_of_calendar
}

pub spec fn Period.lasts_at(self, moment: Moment) -> Bool {
  @start <= moment and not @has_ended(moment)
}

// Whether the period has begun and not ended. One that reaches the end of the calendar never ends.
pub fn Period.is_in_force(self, moment: Moment) -> Bool {
  claim result == @lasts_at(moment)

  @start <= moment and (moment < @end or @end >= end_of_calendar)
}

pub fn Period.last_day(self) -> Date { date_of(@end - 1us) }

// The time from `start` up to, but not including, `end`. Without an end, it goes on for good.
pub data Stretch { start: Moment, end: Moment? }
  where not (end is some(last) and last <= start), "has to end after it starts"

pub fn Stretch.between(start: Moment, end: Moment?) -> Stretch? {
  if end is some(last) and last <= start { none } else { Stretch { start, end } }
}

pub spec fn Stretch.covers(self, moment: Moment) -> Bool {
  @start <= moment and if @end is some(last) { moment < last } else { true }
}

pub fn Stretch.has(self, moment: Moment) -> Bool {
  claim result == @covers(moment)

  @start <= moment and not (@end is some(last) and last <= moment)
}

pub fn date_of(moment: Moment) -> Date { finland.to_local(moment).date }

// Returns these Finnish days, including all of the last one, or none if they're out of order.
pub fn whole_days(first: Date, last: Date) -> Period? {
  end = last.plus_days(1).map(next => finland.start_of_day(next)) else end_of_calendar
  Period.between(finland.start_of_day(first), end)
}

// Returns the same Finnish clock time some days later, or none if that's after the year 9999.
// Where the clocks change, it's the earlier of the two moments that could be meant.
pub fn days_after(moment: Moment, days: Size) -> Moment? {
  local = finland.to_local(moment)
  dropped = moment - moment.round_down(1ms)  // A local time only has milliseconds.
  match finland.to_moment(zone.LocalTime { ..local, date: try local.date.plus_days(days) }) {
    :unique(later) | :ambiguous(later, _) | :skipped(later, _) => later + dropped
  }
}

pub table TimeProblem | message: Str {
  malformed           | "isn't a date and time such as 2027-01-31 21:00"
  ambiguous           | "came twice as the clocks went back, so add +03:00 (first) or +02:00 (second)"
  skipped             | "never came, as the clocks went forward"
  out_of_range        | "is outside the years 0 to 9999 in Finland"
}

// Reads an ISO 8601 date and time. One without an offset is Finnish time, and any fraction of a
// second is dropped.
pub fn parse_time(text: Str) -> Moment fails TimeProblem {
  // Reports show whole seconds, so nothing finer may be judged.
  claim if succeeds { result.micros() % 1_000_000 == 0 }

  // A date by itself would be read as midnight, which would be a guess.
  if not text.has(':') { fail TimeProblem.malformed }
  parsed = zone.parse_iso8601(text) else fail TimeProblem.malformed
  moment = match parsed.moment_in(finland) {
    :unique(exact) => exact.round_down(1s)
    :ambiguous(_, _) => fail TimeProblem.ambiguous
    :skipped(_, _) => fail TimeProblem.skipped
  }

  if not (start_of_calendar <= moment <= end_of_calendar) { fail TimeProblem.out_of_range }
  moment
}

// Writes a moment in Finnish time. It has seconds if they aren't zero, and an offset if the clocks
// showed that time twice.
pub fn format_time(moment: Moment) -> Text {
  if moment == end_of_calendar { return "9999-12-31 24:00" }
  local = finland.to_local(moment)
  seconds = if local.time.second == 0 { "" } else { ":%S" }
  offset = if finland.to_moment(local) is :ambiguous(_, _) { "%:z" } else { "" }
  finland.format("%F %H:%M{seconds}{offset}", moment)
}
