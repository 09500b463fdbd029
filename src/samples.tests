// Short ways for tests to write their data, and to see how it's counted.
import random { Rng }
import ./calendar { Period, Stretch }
import ./entries { Standing }
import ./ledgers
import ./licenses { FreeRepeats, License, Simulcast, Terms }
import ./listings
import ./names { Episode, Name }
import ./transmissions { Transmission }

pub fn name(text: Str) -> Name { Name.read(text) else panic("a test's name isn't blank") }

pub fn episode(number: Str) -> Episode { Episode { series: name("Sorjonen"), name: name(number) } }

// Tests give times as the distance from this one.
pub fn at(offset: Duration) -> Moment {
  (calendar.parse_time("2027-01-01 00:00") catch _ { panic("that's a time") }) + offset
}

pub fn period(start: Duration, end: Duration) -> Period {
  Period { start: at(start), end: at(end) }
}

pub fn stretch(start: Duration, end: Duration?) -> Stretch {
  Stretch { start: at(start), end: end.map(offset => at(offset)) }
}

// Two runs on TV1 and TV2, within 1,000 hours.
pub fn plain_terms() -> Terms {
  Terms { period: period(0h, 1000h), channels: [name("TV1"), name("TV2")], runs: 2 }
}

// The same, with `count` free repeats within 48 hours of each run.
pub fn repeat_terms(count: Size, simulcast: Simulcast = :per_channel) -> Terms {
  Terms { ..plain_terms(), free_repeats: FreeRepeats { count, window: 48h }, simulcast }
}

// A license for episodes 1 and 2.
pub fn license(id: Str, terms: Terms = plain_terms()) -> License {
  License { id: name(id), series: name("Sorjonen"), episodes: [name("1"), name("2")], terms }
}

// A transmission of episode 1.
pub fn sent(channel: Str, start: Duration, length: Duration = 1h) -> Transmission {
  Transmission {
    reference: "{channel} at {start}",
    episode: episode("1"),
    channel: name(channel),
    on_air: period(start, start + length),
  }
}

pub fn cut_off(channel: Str, start: Duration, length: Duration = 20m) -> Transmission {
  Transmission { ..sent(channel, start, length), is_interrupted: true }
}

pub fn under(id: Str, transmission: Transmission) -> Transmission {
  Transmission { ..transmission, license: name(id) }
}

// A listing's row for episode 1.
pub fn listed(opens: Duration, closes: Duration?) -> listings.Row {
  listings.Row { reference: "from {opens}", episode: episode("1"), online: stretch(opens, closes) }
}

pub fn one_of<T: Copy>(edit rng: Rng, choices: [T]) -> T { choices[rng.below(choices.size)] }

// How each transmission is counted, in the order that they start.
pub fn standings(licenses: [License], log: [Transmission]) -> List<Standing> {
  entries.list(ledgers.fold(licenses, log)).map(entry => entry.standing)
}

// How `wanted` is counted in a log that has it and the others.
pub fn standing_of(wanted: Transmission, others: [Transmission], licenses: [License]) -> Standing {
  all = entries.list(ledgers.fold(licenses, others + [wanted]))
  all.first_where(entry => entry.transmission == wanted)?.standing else panic("it's in the log")
}
