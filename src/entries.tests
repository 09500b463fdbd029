import ./ledgers
import ./licenses { FreeRepeats, Terms }
import ./samples { cut_off, license, name, plain_terms, sent, under }

fn standings(simulcast: licenses.Simulcast) -> List<Standing> {
  terms = Terms { ..plain_terms(), simulcast, free_repeats: FreeRepeats { count: 1, window: 48h } }
  log = [sent("TV1", 200h), sent("TV2", 0h), cut_off("TV1", 0h), sent("TV1", 1h), sent("TV1", 9h)]
  list(ledgers.fold([license("A", terms)], log)).map(entry => entry.standing)
}

test "each transmission is listed in order, with its run and its role" {
  expect standings(:one_run) == [
    :in_run(name("A"), 1, :new_run),
    :in_run(name("A"), 1, :simulcast),
    :in_run(name("A"), 1, :resumed),
    :in_run(name("A"), 1, :free_repeat),
    :in_run(name("A"), 2, :new_run),
  ]
}

test "the same log costs a run more where each channel counts" {
  expect standings(:per_channel) == [
    :in_run(name("A"), 1, :new_run),
    :in_run(name("A"), 2, :new_run),
    :in_run(name("A"), 1, :resumed),
    :in_run(name("A"), 1, :free_repeat),
    :unlicensed(:no_runs_left),
  ]
}

fn with_repeats(simulcast: licenses.Simulcast, log: [Transmission]) -> List<Standing> {
  terms = Terms { ..plain_terms(), simulcast, free_repeats: FreeRepeats { count: 2, window: 48h } }
  list(ledgers.fold([license("A", terms)], log)).map(entry => entry.standing)
}

test "where each channel counts, a second one costs a run although free repeats are left" {
  expect with_repeats(:per_channel, [sent("TV1", 0h), sent("TV2", each(0m, 5m, 59m))])
    == [:in_run(name("A"), 1, :new_run), :in_run(name("A"), 2, :new_run)]
}

test "a repeat on two channels uses a repeat for each, unless the contract counts them as one" {
  log = [sent("TV1", 0h), sent("TV1", 10h), sent("TV2", 10h), sent("TV1", 20h)]
  expect with_repeats(:per_channel, log)[2..]
    == [:in_run(name("A"), 1, :free_repeat), :in_run(name("A"), 2, :new_run)]
  expect with_repeats(:one_run, log)[2..]
    == [:in_run(name("A"), 1, :simulcast), :in_run(name("A"), 1, :free_repeat)]
}

test "a channel that starts along with a resumed part counts as the contract says" {
  log = [cut_off("TV1", 0h), sent("TV1", 1h), sent("TV2", 1h)]
  expect with_repeats(:one_run, log)[1..]
    == [:in_run(name("A"), 1, :resumed), :in_run(name("A"), 1, :simulcast)]
  expect with_repeats(:per_channel, log)[1..]
    == [:in_run(name("A"), 1, :resumed), :in_run(name("A"), 2, :new_run)]
}

test "a channel in the break costs a run, unless it's a simulcast of the rest" {
  parts = [cut_off("TV1", 0h), sent("TV1", 1h)]
  early = parts[..] + [sent("TV2", 54m)]
  along = parts[..] + [sent("TV2", 55m, 5m)]
  expect with_repeats(each(licenses.Simulcast.all), early)[1] == :in_run(name("A"), 2, :new_run)
  expect with_repeats(:per_channel, along)[1] == :in_run(name("A"), 2, :new_run)
  expect with_repeats(:one_run, along)[1] == :in_run(name("A"), 1, :simulcast)
}

test "a channel can't go out along with a rest that comes too late, or runs past the license" {
  (cut, rest) = each((0h, 3h + 21m), (998h, 999h + 1m))
  log = [cut_off("TV1", cut), sent("TV2", rest - 1m, 20m), sent("TV1", rest)]
  expect with_repeats(each(licenses.Simulcast.all), log)[1] == :in_run(name("A"), 1, :free_repeat)
}

test "a channel that has shown the program to its end doesn't join the airing again" {
  log = [cut_off("TV1", 0h), sent("TV2", 0h), sent("TV1", 2h), sent("TV2", 2h)]
  expect with_repeats(:one_run, log)[3] == :in_run(name("A"), 2, :new_run)
}

test "a simulcast is one run, whichever of its channels is cut off before the last one joins" {
  (cut, whole) = each(("TV1", "TV2"), ("TV2", "TV1"))
  log = [cut_off(cut, 0h, 2m), sent(whole, 0h), sent("Teema", 3m)]
  terms = Terms { ..plain_terms(), simulcast: :one_run, channels: log.map(each => each.channel) }
  expect ledgers.fold([license("A", terms)], log).all_accounts()[0].runs.size == 1
}

// A ends first, so it's chosen wherever the two tie.
fn with_two(simulcast: licenses.Simulcast, log: [Transmission]) -> List<Standing> {
  terms = Terms { ..plain_terms(), simulcast, free_repeats: FreeRepeats { count: 1, window: 48h } }
  sooner = license("A", Terms { ..terms, period: samples.period(0h, 500h) })
  list(ledgers.fold([license("B", terms), sooner], log)).map(entry => entry.standing)
}

test "a channel along with a row that names another license isn't along with the rest" {
  other = under(each("B", "nobody"), sent("TV1", 1h))
  log = [cut_off("TV1", 0h), other, under("A", sent("TV2", 1h + each(-5m, 0m, 5m)))]
  expect with_two(each(licenses.Simulcast.all), log).has(:in_run(name("A"), 1, :free_repeat))
}

test "a later row may still be the rest, and a channel may go out along with that" {
  rest = each(sent("TV1", 3h), under("a", sent("TV1", 3h)))
  log = [cut_off("TV1", 0h), under("B", sent("TV1", 1h)), rest, under("A", sent("TV2", 3h - 1m))]
  expect with_two(:one_run, log)[1..] == [
    :in_run(name("B"), 1, :new_run),
    :in_run(name("A"), 1, :simulcast),
    :in_run(name("A"), 1, :resumed),
  ]
  expect with_two(:per_channel, log)[2..]
    == [:in_run(name("A"), 2, :new_run), :in_run(name("A"), 1, :resumed)]
}

test "a row resumes only one of two cut-off parts, and the other waits for the next" {
  parts = [cut_off("TV1", 0h), under("B", cut_off("TV1", 30m)), sent("TV1", 1h), sent("TV1", 3h)]
  log = parts[..] + [sent("TV2", 3h)]
  expect with_two(:one_run, log)[2..] == [
    :in_run(name("A"), 1, :resumed),
    :in_run(name("B"), 1, :resumed),
    :in_run(name("B"), 1, :simulcast),
  ]
  expect with_two(:per_channel, parts[..] + [under("B", sent("TV2", 3h))])[4]
    == :in_run(name("B"), 2, :new_run)
}
