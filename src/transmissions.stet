// What aired, or is planned to air.

pub module

import ./calendar { Period }
import ./names { Episode, Name }

// One unbroken stretch of an episode on one channel.
pub data Transmission {
  reference: Text,  // The caller's own label for it, such as a file and a line.
  episode: Episode,
  channel: Name,
  on_air: Period,
  is_interrupted: Bool = false,  // It was cut off, as by breaking news.
  license: Name? = none,  // The id of the only license that may pay for it, if the desk names one.
}

pub spec fn Transmission.names_other_than(self, license: Name) -> Bool {
  @license is some(named) and named.key != license.key
}

pub fn Transmission.may_use(self, license: Name) -> Bool {
  claim result == not @names_other_than(license)

  if @license is some(named) { named.is_same(license) } else { true }
}

// A key to sort by. Ties go by name, so that no answer depends on the order of a log's rows.
pub fn Transmission.order(self) -> (Moment, Str, Str, Str) {
  (@on_air.start, @channel.key, @episode.series.key, @episode.name.key)
}

// The ways in which a license can cover a transmission, from the cheapest to the dearest.
pub table Role | label: Str {
  resumed      | "resumed"
  simulcast    | "simulcast"
  free_repeat  | "free repeat"
  new_run      | "new run"
}
