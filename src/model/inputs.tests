// Turns the model's cases into what the library takes, as records or by way of files.
import ../contract_files
import ../licenses { FreeRepeats, License, Streaming, Terms }
import ../listings
import ../log_files
import ../names { Episode }
import ../samples
import ../transmissions { Transmission }
import ./model_clock
import ./rules { Deal, Posting, Row }

// The library gets a case as records, whose licenses may start and end at any hour, or as the text
// of a contract file and a log.
pub type Source = records | files

fn to_license(deal: Deal) -> License {
  License {
    id: samples.name("{deal.id}"),
    series: samples.name("SERIES {deal.series}"),
    episodes: deal.episodes.map(number => samples.name("{number}")),
    terms: Terms {
      period: samples.period(deal.start * 1m, deal.end * 1m),
      channels: deal.channels.map(number => samples.name("tv{number}")),
      runs: deal.runs,
      free_repeats: FreeRepeats { count: deal.repeats, window: deal.window * 1m },
      simulcast: if deal.is_one_run { :one_run } else { :per_channel },
      simulcast_within: deal.simulcast_limit.map(limit => limit * 1m)
        else licenses.default_simulcast_within,
      resume_within: deal.break_limit.map(limit => limit * 1m) else licenses.default_resume_within,
      streaming: deal.streaming_days.map(days => Streaming {
        days,
        opened_by: deal.opener,
        take_down_hours: deal.take_down_hours else 0,
      }),
    },
  }
}

// A log doesn't always spell a name in the same way.
fn typed(name: Str, row: Row) -> Text {
  if row.start / 60 % 3 == row.channel { name.lower_ascii() } else { Text(name) }
}

pub fn to_transmission(row: Row) -> Transmission {
  Transmission {
    ..samples.sent(typed("TV{row.channel}", row), row.start * 1m, (row.end - row.start) * 1m),
    episode: Episode {
      series: samples.name(typed("Series {row.series}", row)),
      name: samples.name("{row.episode}"),
    },
    is_interrupted: row.is_cut,
    license: row.named.map(id => samples.name("{id}")),
  }
}

fn contract_json(deal: Deal) -> Text {
  var fields: List<Text> = [
    "\"id\": {deal.id}",
    "\"series\": \"SERIES {deal.series}\"",
    "\"episodes\": {deal.episodes}",
    "\"first_day\": \"{model_clock.date_text(deal.start)}\"",
    "\"last_day\": \"{model_clock.date_text(deal.end - 1)}\"",
    "\"channels\": [{deal.channels.map(number => "\"tv{number}\"").join(", ")}]",
    "\"runs\": {deal.runs}",
    "\"free_repeats\": \{\"count\": {deal.repeats}, \"within_hours\": {deal.window / 60}}",
  ]
  if deal.is_one_run { fields.push(`"simulcast": "one_run"`) }
  if deal.simulcast_limit is some(limit) { fields.push("\"simulcast_within_minutes\": {limit}") }
  if deal.break_limit is some(limit) { fields.push("\"resume_within_minutes\": {limit}") }
  if deal.streaming_days is some(days) {
    hours = deal.take_down_hours.map(count => ", \"take_down_hours\": {count}") else ""
    fields.push("\"streaming\": \{\"days\": {days}, \"opened_by\": \"{deal.opener.name}\"{hours}}")
  }

  "\{{fields.join(", ")}}"
}

fn log_line(row: Row) -> Text {
  times = "{model_clock.time_text(row.start)},{model_clock.time_text(row.end)}"
  names = typed("Series {row.series},{row.episode},TV{row.channel}", row)
  named = row.named.map(id => "{id}") else ""
  "{names},{times},{if row.is_cut { "yes" } else { "" }},{named}"
}

pub fn licenses_from(source: Source, deals: [Deal]) -> List<License> {
  match source {
    :records => deals.map(to_license)
    :files => contract_files.parse("[{deals.map(contract_json).join(",")}]")
  }
}

pub fn transmissions_from(source: Source, rows: [Row], kind: log_files.Kind) -> List<Transmission> {
  match source {
    :records => rows.map(to_transmission)
    :files => {
      lines = rows.map(log_line).join("\n")
      headings = "series,episode,channel,start,end,interrupted,license"
      log_files.parse("{headings}\n{lines}", kind, kind.name)
    }
  }
}

pub fn to_listed(posting: Posting, line: Int) -> listings.Row {
  listings.Row {
    reference: "online:{line}",
    episode: Episode {
      series: samples.name("Series {posting.series}"),
      name: samples.name("{posting.episode}"),
    },
    online: samples.stretch(posting.opens * 1m, posting.closes.map(minute => minute * 1m)),
    license: posting.named.map(id => samples.name("{id}")),
  }
}

fn listing_line(posting: Posting) -> Text {
  opens = model_clock.time_text(posting.opens)
  closes = posting.closes.map(minute => model_clock.time_text(minute)) else ""
  named = posting.named.map(id => "{id}") else ""
  "Series {posting.series},{posting.episode},{opens},{closes},{named}"
}

pub fn listing_from(source: Source, postings: [Posting]) -> List<listings.Row> {
  match source {
    :records => List.filled_by(postings.size, at => to_listed(postings[at], at + 2))
    :files => {
      lines = postings.map(listing_line).join("\n")
      log_files.parse_listing("series,episode,opens,closes,license\n{lines}", "online")
    }
  }
}
