import ./model/model_clock { day_minutes, midnight, minute_of, reading }

fn utc(text: Str) -> Moment { time.parse(text) else panic("a test's time is valid") }
fn day(text: Str) -> Date { Date.parse(text) else panic("a test's date is valid") }

test "days run from midnight to midnight in Finland, in winter and in summer" {
  expect whole_days(day("2027-01-01"), day("2027-06-30"))
    == Period { start: utc("2026-12-31T22:00:00Z"), end: utc("2027-06-30T21:00:00Z") }
}

test "one day is a period, even the last of the calendar, but days out of order aren't" {
  expect whole_days(day("2027-10-31"), day("2027-10-31")) is some(long)
    and long.end - long.start == 25h
  expect whole_days(day("9999-12-31"), day("9999-12-31")) is some(last)
    and last.end - last.start == 24h
  expect whole_days(day("2027-01-02"), day("2027-01-01")) is none
}

test "a time is Finnish unless it has an offset" {
  expect parse_time("2027-01-31 21:00") == utc("2027-01-31T19:00:00Z")
  expect parse_time("2027-07-31T21:00:30") == utc("2027-07-31T18:00:30Z")
  expect parse_time("2027-07-31T21:00Z") == utc("2027-07-31T21:00:00Z")
}

test "a time that names no single moment is refused" {
  expect parse_time(each("", "2027-01-31", "21:00", "2027-02-30 21:00")) fails :malformed
  expect parse_time("2027-10-31 03:30") fails :ambiguous
  expect parse_time("2027-03-28 03:30") fails :skipped
  expect parse_time(each("9999-12-31 23:00-20:00", "0000-01-01 00:00+23:00")) fails :out_of_range
}

test "a time is written as it's read" {
  text = each(
    "2027-01-31 21:00",
    "2027-07-31 21:00:30",
    "2027-10-31 03:30+03:00",
    "2027-10-31 03:30+02:00",
    "9999-12-31 24:00",
  )
  expect format_time(parse_time(text)) == text
}

test "days are counted by the Finnish clock, and never run long when it changes" {
  expect days_after(parse_time("2027-03-10 21:00"), 30) == parse_time("2027-04-09 21:00")
  expect days_after(parse_time("2027-03-27 03:30"), 1) == parse_time("2027-03-28 02:30")
  expect days_after(parse_time("2027-10-30 03:30"), 1) == parse_time("2027-10-31 03:30+03:00")
  expect days_after(parse_time("2027-03-10 21:00"), 1 << 56) is none
}

test "a period of days ends on its last day" {
  last = day(each("2027-01-01", "2027-03-28", "2027-10-31", "9999-12-31"))
  expect whole_days(day("2027-01-01"), last)?.last_day() == last
}

fn in_2027(minute: Int) -> Moment { utc("2026-12-31T22:00:00Z") + minute * 1m }

test "every day of a year starts and ends as a clock written by hand says" {
  for number in 0..365 {
    date = day(model_clock.date_text(midnight(number)))
    period = Period { start: in_2027(midnight(number)), end: in_2027(midnight(number + 1)) }
    expect whole_days(date, date) == period and period.last_day() == date
  }
}

test "every hour of a year is read, written and counted from as that clock says" {
  for hour in 0..365 * 24 {
    for minute in [hour * 60, hour * 60 + 59] {
      text = model_clock.time_text(minute)
      expect parse_time(text) == in_2027(minute) and format_time(in_2027(minute)) == text
      for days in [Size(1), 30] {
        expect days_after(in_2027(minute), days)
          == in_2027(minute_of(reading(minute) + days * day_minutes))
      }
    }
  }
}

test "days are whole from a moment that a caller made, to the microsecond" {
  fraction = each(1us, 123_456us, 999_999us)
  start = parse_time(each("2027-01-04 21:00", "1969-01-04 21:00")) + fraction
  expect days_after(start, 30) == start + 30 * 24h
}
