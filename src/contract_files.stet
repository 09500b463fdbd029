// Reads licenses from a JSON list of contracts.

pub module

import json { Json }
import time { Date }
import ./calendar
import ./licenses { FreeRepeats, License, Simulcast, Streaming, Terms }
import ./names { Name }

type Names = List<Name> where not it.is_empty(), "can't be empty"

data Contract {
  id: Name,
  series: Name,
  episodes: Names,
  first_day: Date,
  last_day: Date,
  channels: Names,
  runs: Size,
  free_repeats: RepeatClause? = none,
  simulcast: Simulcast = :per_channel,
  simulcast_within_minutes: Size? = none,
  resume_within_minutes: Size? = none,
  streaming: Streaming? = none,
} where first_day <= last_day, "has its last_day before its first_day"

Contract is Json

data RepeatClause { count: Size, within_hours: Size }

// An unknown field is refused, since a misspelled clause would otherwise be silently left out.
pub fn parse(source: [u8]) -> List<License> fails json.Error {
  json.decode_strict<List<Contract>>(source).map(to_license)
}

fn to_license(contract: Contract) -> License {
  period = calendar.whole_days(contract.first_day, contract.last_day)
    else panic("a Contract's days are in order")
  free_repeats = contract.free_repeats.map(clause => FreeRepeats {
    count: clause.count,
    window: clause.within_hours * 1h,
  })

  terms = Terms {
    period,
    channels: contract.channels,
    runs: contract.runs,
    free_repeats: free_repeats else licenses.no_repeats,
    simulcast: contract.simulcast,
    simulcast_within: minutes(contract.simulcast_within_minutes)
      else licenses.default_simulcast_within,
    resume_within: minutes(contract.resume_within_minutes) else licenses.default_resume_within,
    streaming: contract.streaming,
  }

  License { id: contract.id, series: contract.series, episodes: contract.episodes, terms }
}

fn minutes(count: Size?) -> Duration? { (try count) * 1m }
