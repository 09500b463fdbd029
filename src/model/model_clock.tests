// The Finnish clock of 2027, written out by hand for the model, so that it shares nothing with
// calendar.stet or the tz database. Minutes and days are counted from the start of the year.

pub const day_minutes = 24 * 60

// The clocks go from 03:00 to 04:00 on 28 March, and from 04:00 back to 03:00 on 31 October.
pub const spring_day = 86
pub const autumn_day = 303
pub const summer_start = spring_day * day_minutes + 3 * 60
pub const summer_end = autumn_day * day_minutes + 3 * 60

const month_lengths = [31, 28, 31, 30, 31, 30, 31, 31, 30, 31, 30, 31]

fn is_summer(minute: Int) -> Bool { summer_start <= minute < summer_end }

// What the clock shows, once this many minutes have passed.
pub fn reading(minute: Int) -> Int {
  if is_summer(minute) { minute + 60 } else { minute }
}

// When the clock shows a reading. If it does so twice or never, this is the earlier candidate.
pub fn minute_of(shown: Int) -> Int {
  if summer_start <= shown < summer_end + 60 { shown - 60 } else { shown }
}

pub fn midnight(day: Int) -> Int { minute_of(day * day_minutes) }

pub fn date_text(minute: Int) -> Text {
  var day = reading(minute) / day_minutes, month = 0
  while day >= month_lengths[month] {
    day -= month_lengths[month]
    month += 1
  }

  "2027-{(month + 1).zero_pad(2)}-{(day + 1).zero_pad(2)}"
}

// A time has an offset only in the hour that comes twice.
pub fn time_text(minute: Int) -> Text {
  shown = reading(minute) % day_minutes
  text = "{date_text(minute)} {(shown / 60).zero_pad(2)}:{(shown % 60).zero_pad(2)}"
  if not (summer_end - 60 <= minute < summer_end + 60) { return text }
  if is_summer(minute) { "{text}+03:00" } else { "{text}+02:00" }
}

test time_text {
  0                => "2027-01-01 00:00"
  summer_start - 1 => "2027-03-28 02:59"
  summer_start     => "2027-03-28 04:00"
  midnight(181)    => "2027-07-01 00:00"
  summer_end - 1   => "2027-10-31 03:59+03:00"
  summer_end       => "2027-10-31 03:00+02:00"
}
