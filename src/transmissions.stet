// What aired, or is planned to air.
import ./calendar { Period }
import ./names { Episode, Name }

// One unbroken stretch of an episode on one channel.
pub data Transmission {
  reference: Text,  // The caller's own label for it, such as a file and a line.
  episode: Episode,
  channel: Name,
  on_air: Period,
  is_interrupted: Bool = false,  // It was cut off, as by breaking news.
}

// A key to sort by. Ties go by name, so that no answer depends on the order of a log's rows.
pub fn Transmission.order(self) -> (Moment, Str, Str, Str) {
  (@on_air.start, @channel.key, @episode.series.key, @episode.name.key)
}

// The ways in which a license can cover a transmission, from the cheapest to the dearest.
pub table Role | label: Str {
  resumed      | "resumed"
  simulcast    | "simulcast"
  free_repeat  | "free repeat"
  new_run      | "new run"
}
