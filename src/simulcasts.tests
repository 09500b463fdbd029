// Builds logs whose answer is known: one program, shown once, on channels that go out together.
// Unlike the model, this knows nothing of how the library decides what's simultaneous.
import random { Rng }
import ./accounts { Account }
import ./ledgers
import ./licenses { Simulcast, Terms }
import ./samples {
  cut_off, license, name, one_of, plain_terms, repeat_terms, sent, standing_of, standings, under,
}
import ./transmissions { Transmission }

const channels: List<Text> = ["Fem", "Teema", "TV1", "TV2"]

// Each channel starts within five minutes of the first, while another is on. News may cut any off.
fn draw_simulcast(edit rng: Rng, names: [Text]) -> List<Transmission> {
  var log = List<Transmission>(), start = 0, off_air = 1
  for channel in names {
    length = one_of(edit rng, [1, 2, 4, 50])
    log.push(Transmission { ..sent(channel, start * 1m, length * 1m), is_interrupted: length < 50 })
    off_air = max(off_air, start + length)
    start = rng.between(start, min(5, off_air - 1))
  }

  log
}

// The first channel shows the program in two to four parts. Each of the others goes out along with
// one part, from up to five minutes before or after it starts.
fn draw_split(edit rng: Rng, names: [Text]) -> List<Transmission> {
  var log = List<Transmission>(), start = 10m
  parts = rng.between(2, 4)
  for part in 1..=parts {
    log.push(Transmission { ..sent(names[0], start, 20m), is_interrupted: part < parts })
    start += 20m + one_of(edit rng, [0, 2, 5, 25, 180]) * 1m
  }

  for channel in names[1..] {
    part = rng.below(parts)

    // Starting before the first part would make it the first.
    early = if part == 0 { 0 } else { 5 }
    along = log[part].on_air.start - samples.at(0h) + rng.between(-early, 5) * 1m
    log.push(sent(channel, along, 20m))
  }

  log
}

fn account_of(log: [Transmission], simulcast: Simulcast) -> Account {
  terms = Terms { ..repeat_terms(9, simulcast), channels: channels.map(name), runs: 9 }
  ledger = ledgers.fold([license("A", terms)], log)
  expect ledger.unlicensed.is_empty()
  ledger.all_accounts()[0]
}

test "where channels count as one, a simulcast uses one run and no repeat" (seed: Int) {
  var rng = random.new(seed)
  log = draw_simulcast(edit rng, rng.sample(channels, 4))
  expect account_of(log, :one_run).runs.map(run => run.airings.size) == [1]
}

test "where channels count as one, so do those that go out with any part of a program" (seed: Int) {
  var rng = random.new(seed)
  log = draw_split(edit rng, rng.sample(channels, 4))
  expect account_of(log, :one_run).runs.map(run => run.airings.size) == [1]
}

test "where each channel counts, one that goes out with any part costs a run" (seed: Int) {
  var rng = random.new(seed)
  log = draw_split(edit rng, rng.sample(channels, 2))
  expect account_of(log, :per_channel).runs.map(run => run.airings.size) == [1, 1]
}

// The desk has named one of three licenses on some parts of a program, so several may be waiting
// for the same rest.
fn draw_named_parts(edit rng: Rng, channel: Str) -> List<Transmission> {
  List.filled_by(7, at => {
    part = Transmission { ..cut_off(channel, at * 20m, 15m), is_interrupted: rng.chance(0.6) }
    if rng.chance(0.5) { under("{rng.below(3)}", part) } else { part }
  })
}

test "a channel joins a resumed part, whichever licenses the other parts name" (seed: Int) {
  var rng = random.new(seed)
  names = rng.sample(channels, 2)
  log = draw_named_parts(edit rng, names[0])
  terms = Terms { ..plain_terms(), channels: channels.map(name), runs: 9, simulcast: :one_run }
  licenses = List.filled_by(3, id => license("{id}", terms))
  counted = standings(licenses, log)
  for at, part in log {
    :in_run(payer, run, :resumed) = counted[at] else continue
    start = part.on_air.start - samples.at(0h) + rng.between(-5, 5) * 1m
    along = under(payer.text, sent(names[1], start, 15m))
    expect standing_of(along, log, licenses) == :in_run(payer, run, :simulcast)
  }
}
