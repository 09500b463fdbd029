// What a channel costs if it goes out along with a program's start, or with one of its rests.
import random { Rng }
import ./accounts { Account }
import ./ledgers
import ./licenses { License, Simulcast, Terms }
import ./samples {
  cut_off, license, name, one_of, plain_terms, repeat_terms, sent, standing_of, standings, under,
}
import ./transmissions { Transmission }

fn two_repeats(simulcast: Simulcast) -> List<License> { [license("A", repeat_terms(2, simulcast))] }

test "where each channel counts, a second one costs a run although free repeats are left" {
  expect standings(two_repeats(:per_channel), [sent("TV1", 0h), sent("TV2", each(0m, 5m, 59m))])
    == [:in_run(name("A"), 1, :new_run), :in_run(name("A"), 2, :new_run)]
}

test "a repeat on two channels uses a repeat for each, unless the contract counts them as one" {
  log = [sent("TV1", 0h), sent("TV1", 10h), sent("TV2", 10h), sent("TV1", 20h)]
  expect standings(two_repeats(:per_channel), log)[2..]
    == [:in_run(name("A"), 1, :free_repeat), :in_run(name("A"), 2, :new_run)]
  expect standings(two_repeats(:one_run), log)[2..]
    == [:in_run(name("A"), 1, :simulcast), :in_run(name("A"), 1, :free_repeat)]
}

test "a channel that starts along with a resumed part counts as the contract says" {
  log = [cut_off("TV1", 0h), sent("TV1", 1h), sent("TV2", 1h)]
  expect standings(two_repeats(:one_run), log)[1..]
    == [:in_run(name("A"), 1, :resumed), :in_run(name("A"), 1, :simulcast)]
  expect standings(two_repeats(:per_channel), log)[1..]
    == [:in_run(name("A"), 1, :resumed), :in_run(name("A"), 2, :new_run)]
}

test "a channel in the break costs a run, unless it's a simulcast of the rest" {
  parts = [cut_off("TV1", 0h), sent("TV1", 1h)]
  early = parts[..] + [sent("TV2", 54m)]
  along = parts[..] + [sent("TV2", 55m, 5m)]
  expect standings(two_repeats(each(Simulcast.all)), early)[1] == :in_run(name("A"), 2, :new_run)
  expect standings(two_repeats(:per_channel), along)[1] == :in_run(name("A"), 2, :new_run)
  expect standings(two_repeats(:one_run), along)[1] == :in_run(name("A"), 1, :simulcast)
}

test "a channel can't go out along with a rest that comes too late, or runs past the license" {
  (cut, rest) = each((0h, 3h + 21m), (998h, 999h + 1m))
  log = [cut_off("TV1", cut), sent("TV2", rest - 1m, 20m), sent("TV1", rest)]
  expect standings(two_repeats(each(Simulcast.all)), log)[1] == :in_run(name("A"), 1, :free_repeat)
}

test "a channel that has shown the program to its end doesn't join the airing again" {
  log = [cut_off("TV1", 0h), sent("TV2", 0h), sent("TV1", 2h), sent("TV2", 2h)]
  expect standings(two_repeats(:one_run), log)[3] == :in_run(name("A"), 2, :new_run)
}

test "a simulcast is one run, whichever of its channels is cut off before the last one joins" {
  (cut, whole) = each(("TV1", "TV2"), ("TV2", "TV1"))
  log = [cut_off(cut, 0h, 2m), sent(whole, 0h), sent("Teema", 3m)]
  terms = Terms { ..plain_terms(), simulcast: :one_run, channels: log.map(each => each.channel) }
  expect ledgers.fold([license("A", terms)], log).all_accounts()[0].runs.size == 1
}

// The tests below draw logs whose answer is known: one program, shown once, on channels that go out
// together. Unlike the model, they know nothing of how the library decides what's simultaneous.

const channels: List<Text> = ["Fem", "Teema", "TV1", "TV2"]

// Each channel starts within five minutes of the first, while another is on. News may cut any off.
fn draw_simulcast(edit rng: Rng, names: [Text]) -> List<Transmission> {
  var log = List<Transmission>(), start = 0, off_air = 1
  for channel in names {
    length = one_of(edit rng, [1, 2, 4, 50])
    log.push(Transmission { ..sent(channel, start * 1m, length * 1m), is_interrupted: length < 50 })
    off_air = max(off_air, start + length)
    start = rng.between(start, min(5, off_air - 1))
  }

  log
}

// The first channel shows the program in two to four parts. Each of the others goes out along with
// one part, from up to five minutes before or after it starts.
fn draw_split(edit rng: Rng, names: [Text]) -> List<Transmission> {
  var log = List<Transmission>(), start = 10m
  parts = rng.between(2, 4)
  for part in 1..=parts {
    log.push(Transmission { ..sent(names[0], start, 20m), is_interrupted: part < parts })
    start += 20m + one_of(edit rng, [0, 2, 5, 25, 180]) * 1m
  }

  for channel in names[1..] {
    part = rng.below(parts)

    // Starting before the first part would make it the first.
    early = if part == 0 { 0 } else { 5 }
    along = log[part].on_air.start - samples.at(0h) + rng.between(-early, 5) * 1m
    log.push(sent(channel, along, 20m))
  }

  log
}

fn account_of(log: [Transmission], simulcast: Simulcast) -> Account {
  terms = Terms { ..repeat_terms(9, simulcast), channels: channels.map(name), runs: 9 }
  ledger = ledgers.fold([license("A", terms)], log)
  expect ledger.unlicensed.is_empty()
  ledger.all_accounts()[0]
}

test "where channels count as one, a simulcast uses one run and no repeat" (seed: Int) {
  var rng = random.new(seed)
  log = draw_simulcast(edit rng, rng.sample(channels, 4))
  expect account_of(log, :one_run).runs.map(run => run.airings.size) == [1]
}

test "where channels count as one, so do those that go out with any part of a program" (seed: Int) {
  var rng = random.new(seed)
  log = draw_split(edit rng, rng.sample(channels, 4))
  expect account_of(log, :one_run).runs.map(run => run.airings.size) == [1]
}

test "where each channel counts, one that goes out with any part costs a run" (seed: Int) {
  var rng = random.new(seed)
  log = draw_split(edit rng, rng.sample(channels, 2))
  expect account_of(log, :per_channel).runs.map(run => run.airings.size) == [1, 1]
}

// The desk has named one of three licenses on some parts of a program, so several may be waiting
// for the same rest.
fn draw_named_parts(edit rng: Rng, channel: Str) -> List<Transmission> {
  List.filled_by(7, at => {
    part = Transmission { ..cut_off(channel, at * 20m, 15m), is_interrupted: rng.chance(0.6) }
    if rng.chance(0.5) { under("{rng.below(3)}", part) } else { part }
  })
}

test "a channel joins a resumed part, whichever licenses the other parts name" (seed: Int) {
  var rng = random.new(seed)
  names = rng.sample(channels, 2)
  log = draw_named_parts(edit rng, names[0])
  terms = Terms { ..plain_terms(), channels: channels.map(name), runs: 9, simulcast: :one_run }
  licenses = List.filled_by(3, id => license("{id}", terms))
  counted = standings(licenses, log)
  for at, part in log {
    :in_run(payer, run, :resumed) = counted[at] else continue
    start = part.on_air.start - samples.at(0h) + rng.between(-5, 5) * 1m
    along = under(payer.text, sent(names[1], start, 15m))
    expect standing_of(along, log, licenses) == :in_run(payer, run, :simulcast)
  }
}
