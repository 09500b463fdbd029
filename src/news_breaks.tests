// Which row is the rest of a cut-off part, and how long its channel is on: during a break from
// which it resumes, and until its last resumed part ends.
import random { Rng }
import ./ledgers
import ./licenses { License, Simulcast, Terms }
import ./samples {
  cut_off, license, name, one_of, repeat_terms, sent, standing_of, standings, under,
}
import ./transmissions { Role, Transmission }

// There's one license, which has two runs with a free repeat each.
fn role_of(wanted: Transmission, others: [Transmission], simulcast: Simulcast) -> Role? {
  standing = standing_of(wanted, others, [license("A", repeat_terms(1, simulcast))])
  if standing is :in_run(_, _, role) { role } else { none }
}

test "a repeat is free only from the end of the last resumed part" {
  simulcast = each(Simulcast.all)
  parts = [cut_off("TV1", 0m), cut_off("TV1", 40m), sent("TV1", 90m, 30m)]
  for start in [20m, 22m, 50m, 60m, 70m, 120m - 1s] {
    expect role_of(sent("TV2", start), parts, simulcast) == :new_run
  }

  expect role_of(sent("TV2", 120m), parts, simulcast) == :free_repeat
}

test "a channel that starts within the simulcast limit and during a break is simultaneous" {
  parts = [cut_off("TV1", 0m, 2m), sent("TV1", 15m)]

  // The last two are along with the rest, but are over before it starts.
  second = each(sent("TV2", 2m), sent("TV2", 5m), sent("TV2", 10m, 2m), cut_off("TV2", 14m, 1m))
  expect role_of(second, parts, :one_run) == :simulcast
  expect role_of(second, parts, :per_channel) == :new_run
}

test "a part that never resumes ends where it was cut off" {
  simulcast = each(Simulcast.all)

  // What follows is too late, outside the dates, another license's, or on another channel.
  (start, next) = each(
    (0h, sent("TV1", 3h + 2m + 1s)),
    (999h, sent("TV1", 999h + 30m)),
    (0h, under("B", sent("TV1", 30m))),
    (0h, sent("Teema", 30m)),
  )
  others = [cut_off("TV1", start, 2m), next]
  expect role_of(sent("TV2", start + 2m, 10m), others, simulcast) == :free_repeat
}

test "a break on another channel of the paid airing, or in a repeat, holds no repeat back" {
  simulcast = [sent("TV1", 0m), cut_off("TV2", 1m), sent("TV2", 2h)]
  expect role_of(sent("TV1", 1h, 10m), simulcast, :one_run) == :free_repeat

  terms = repeat_terms(2)
  repeated = [sent("TV1", 0m), cut_off("TV1", 5h), sent("TV1", 7h)]
  expect standing_of(sent("TV2", 6h), repeated, [license("A", terms)])
    == :in_run(name("A"), 1, :free_repeat)
}

// A ends first, so it's chosen wherever the two tie.
fn two_licenses(simulcast: Simulcast) -> List<License> {
  terms = repeat_terms(1, simulcast)
  [license("B", terms), license("A", Terms { ..terms, period: samples.period(0h, 500h) })]
}

test "a channel along with a row that names another license isn't along with the rest" {
  other = under(each("B", "nobody"), sent("TV1", 1h))
  log = [cut_off("TV1", 0h), other, under("A", sent("TV2", 1h + each(-5m, 0m, 5m)))]
  expect standings(two_licenses(each(Simulcast.all)), log).has(:in_run(name("A"), 1, :free_repeat))
}

test "a later row may still be the rest, and a channel may go out along with that" {
  rest = each(sent("TV1", 3h), under("a", sent("TV1", 3h)))
  log = [cut_off("TV1", 0h), under("B", sent("TV1", 1h)), rest, under("A", sent("TV2", 3h - 1m))]
  expect standings(two_licenses(:one_run), log)[1..] == [
    :in_run(name("B"), 1, :new_run),
    :in_run(name("A"), 1, :simulcast),
    :in_run(name("A"), 1, :resumed),
  ]
  expect standings(two_licenses(:per_channel), log)[2..]
    == [:in_run(name("A"), 2, :new_run), :in_run(name("A"), 1, :resumed)]
}

test "a row resumes only one of two cut-off parts, and the other waits for the next" {
  parts = [cut_off("TV1", 0h), under("B", cut_off("TV1", 30m)), sent("TV1", 1h), sent("TV1", 3h)]
  log = parts[..] + [sent("TV2", 3h)]
  expect standings(two_licenses(:one_run), log)[2..] == [
    :in_run(name("A"), 1, :resumed),
    :in_run(name("B"), 1, :resumed),
    :in_run(name("B"), 1, :simulcast),
  ]
  expect standings(two_licenses(:per_channel), parts[..] + [under("B", sent("TV2", 3h))])[4]
    == :in_run(name("B"), 2, :new_run)
}

test "a part whose rest went to another license is still on only if a later row resumes it" {
  licenses = ["A", "B"].map(id => license(id, repeat_terms(1, each(Simulcast.all))))
  parts = [under("A", cut_off("TV1", 0m)), under("B", cut_off("TV1", 30m)), sent("TV1", 1h)]
  delayed = under("B", sent("TV2", 90m))
  expect standing_of(delayed, parts, licenses) == :in_run(name("B"), 1, :free_repeat)
  expect standing_of(delayed, parts + [sent("TV1", 3h)], licenses)
    == :in_run(name("B"), 2, :new_run)
}

// One program on TV1, in up to five parts. The last may be cut off too, and never resume.
fn draw_program(edit rng: Rng) -> List<Transmission> {
  var parts = List<Transmission>(), start = 0m
  for is_cut in List.filled(Size(rng.below(5)), true) + [rng.chance(0.3)] {
    length = one_of(edit rng, [1m, 3m, 20m])
    parts.push(Transmission { ..sent("TV1", start, length), is_interrupted: is_cut })
    start += length + one_of(edit rng, [0m, 2m, 25m, 3h])
  }

  parts
}

test "however a program is split, another channel counts by whether it's over" (seed: Int) {
  var rng = random.new(seed)
  parts = draw_program(edit rng)
  starts = parts.map(part => part.on_air.start - samples.at(0h))
  ends = parts.map(part => part.on_air.end - samples.at(0h))
  for edge in starts + ends {
    start = max(edge + rng.between(-7, 7) * 1m, 0m)
    second = sent("TV2", start, one_of(edit rng, [1m, 1h]))
    is_over = ends.all(end => end <= start)
    is_along = starts.any(other => (start - other).abs() <= 5m)
    expect role_of(second, parts, :per_channel) == if is_over { :free_repeat } else { :new_run }
    expect role_of(second, parts, :one_run)
      == if is_over { :free_repeat } else if is_along { :simulcast } else { :new_run }
  }
}

// Two channels show parts, some under a named license, so several may wait for the same rest.
fn draw_tangle(edit rng: Rng) -> List<Transmission> {
  var log = List<Transmission>()
  for channel in ["TV1", "TV2"] {
    var start = rng.below(12) * 5m
    for _ in 0..rng.below(9) {
      part = Transmission { ..sent(channel, start, 10m), is_interrupted: rng.chance(0.7) }
      log.push(if rng.chance(0.5) { under("{rng.below(3)}", part) } else { part })
      start += 10m + rng.below(6) * 5m
    }
  }

  log
}

test "no repeat starts before its run's first channel has finished the paid airing" (seed: Int) {
  var rng = random.new(seed)
  licenses = List.filled_by(3, id => license("{id}", Terms {
    ..repeat_terms(1, one_of(edit rng, Simulcast.all)),
    period: samples.period(0h, rng.between(2, 6) * 1h),
    resume_within: one_of(edit rng, [15m, 1h, 3h]),
  }))

  for account in ledgers.fold(licenses, draw_tangle(edit rng)).all_accounts() {
    for run in account.runs {
      paid = run.airings[0].transmissions.filter(part => part.channel.is_same(run.first().channel))
      for repeated in run.airings[1..].flat_map(airing => airing.transmissions) {
        expect paid.all(part => part.on_air.end <= repeated.on_air.start)
      }
    }
  }
}
