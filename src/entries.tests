import ./ledgers
import ./licenses { License, Simulcast, Terms }
import ./samples { cut_off, license, name, plain_terms, repeat_terms, sent, standings, under }

fn mixed_log() -> List<Transmission> {
  [sent("TV1", 200h), sent("TV2", 0h), cut_off("TV1", 0h), sent("TV1", 1h), sent("TV1", 9h)]
}

test "each transmission is listed in order, with its run and its role" {
  expect standings([license("A", repeat_terms(1, :one_run))], mixed_log()) == [
    :in_run(name("A"), 1, :new_run),
    :in_run(name("A"), 1, :simulcast),
    :in_run(name("A"), 1, :resumed),
    :in_run(name("A"), 1, :free_repeat),
    :in_run(name("A"), 2, :new_run),
  ]
}

test "the same log costs a run more where each channel counts" {
  expect standings([license("A", repeat_terms(1, :per_channel))], mixed_log()) == [
    :in_run(name("A"), 1, :new_run),
    :in_run(name("A"), 2, :new_run),
    :in_run(name("A"), 1, :resumed),
    :in_run(name("A"), 1, :free_repeat),
    :unlicensed(:no_runs_left),
  ]
}

fn two_repeats(simulcast: Simulcast) -> List<License> { [license("A", repeat_terms(2, simulcast))] }

test "where each channel counts, a second one costs a run although free repeats are left" {
  expect standings(two_repeats(:per_channel), [sent("TV1", 0h), sent("TV2", each(0m, 5m, 59m))])
    == [:in_run(name("A"), 1, :new_run), :in_run(name("A"), 2, :new_run)]
}

test "a repeat on two channels uses a repeat for each, unless the contract counts them as one" {
  log = [sent("TV1", 0h), sent("TV1", 10h), sent("TV2", 10h), sent("TV1", 20h)]
  expect standings(two_repeats(:per_channel), log)[2..]
    == [:in_run(name("A"), 1, :free_repeat), :in_run(name("A"), 2, :new_run)]
  expect standings(two_repeats(:one_run), log)[2..]
    == [:in_run(name("A"), 1, :simulcast), :in_run(name("A"), 1, :free_repeat)]
}

test "a channel that starts along with a resumed part counts as the contract says" {
  log = [cut_off("TV1", 0h), sent("TV1", 1h), sent("TV2", 1h)]
  expect standings(two_repeats(:one_run), log)[1..]
    == [:in_run(name("A"), 1, :resumed), :in_run(name("A"), 1, :simulcast)]
  expect standings(two_repeats(:per_channel), log)[1..]
    == [:in_run(name("A"), 1, :resumed), :in_run(name("A"), 2, :new_run)]
}

test "a channel in the break costs a run, unless it's a simulcast of the rest" {
  parts = [cut_off("TV1", 0h), sent("TV1", 1h)]
  early = parts[..] + [sent("TV2", 54m)]
  along = parts[..] + [sent("TV2", 55m, 5m)]
  expect standings(two_repeats(each(Simulcast.all)), early)[1] == :in_run(name("A"), 2, :new_run)
  expect standings(two_repeats(:per_channel), along)[1] == :in_run(name("A"), 2, :new_run)
  expect standings(two_repeats(:one_run), along)[1] == :in_run(name("A"), 1, :simulcast)
}

test "a channel can't go out along with a rest that comes too late, or runs past the license" {
  (cut, rest) = each((0h, 3h + 21m), (998h, 999h + 1m))
  log = [cut_off("TV1", cut), sent("TV2", rest - 1m, 20m), sent("TV1", rest)]
  expect standings(two_repeats(each(Simulcast.all)), log)[1] == :in_run(name("A"), 1, :free_repeat)
}

test "a channel that has shown the program to its end doesn't join the airing again" {
  log = [cut_off("TV1", 0h), sent("TV2", 0h), sent("TV1", 2h), sent("TV2", 2h)]
  expect standings(two_repeats(:one_run), log)[3] == :in_run(name("A"), 2, :new_run)
}

test "a simulcast is one run, whichever of its channels is cut off before the last one joins" {
  (cut, whole) = each(("TV1", "TV2"), ("TV2", "TV1"))
  log = [cut_off(cut, 0h, 2m), sent(whole, 0h), sent("Teema", 3m)]
  terms = Terms { ..plain_terms(), simulcast: :one_run, channels: log.map(each => each.channel) }
  expect ledgers.fold([license("A", terms)], log).all_accounts()[0].runs.size == 1
}

// A ends first, so it's chosen wherever the two tie.
fn two_licenses(simulcast: Simulcast) -> List<License> {
  terms = repeat_terms(1, simulcast)
  [license("B", terms), license("A", Terms { ..terms, period: samples.period(0h, 500h) })]
}

test "a channel along with a row that names another license isn't along with the rest" {
  other = under(each("B", "nobody"), sent("TV1", 1h))
  log = [cut_off("TV1", 0h), other, under("A", sent("TV2", 1h + each(-5m, 0m, 5m)))]
  expect standings(two_licenses(each(Simulcast.all)), log).has(:in_run(name("A"), 1, :free_repeat))
}

test "a later row may still be the rest, and a channel may go out along with that" {
  rest = each(sent("TV1", 3h), under("a", sent("TV1", 3h)))
  log = [cut_off("TV1", 0h), under("B", sent("TV1", 1h)), rest, under("A", sent("TV2", 3h - 1m))]
  expect standings(two_licenses(:one_run), log)[1..] == [
    :in_run(name("B"), 1, :new_run),
    :in_run(name("A"), 1, :simulcast),
    :in_run(name("A"), 1, :resumed),
  ]
  expect standings(two_licenses(:per_channel), log)[2..]
    == [:in_run(name("A"), 2, :new_run), :in_run(name("A"), 1, :resumed)]
}

test "a row resumes only one of two cut-off parts, and the other waits for the next" {
  parts = [cut_off("TV1", 0h), under("B", cut_off("TV1", 30m)), sent("TV1", 1h), sent("TV1", 3h)]
  log = parts[..] + [sent("TV2", 3h)]
  expect standings(two_licenses(:one_run), log)[2..] == [
    :in_run(name("A"), 1, :resumed),
    :in_run(name("B"), 1, :resumed),
    :in_run(name("B"), 1, :simulcast),
  ]
  expect standings(two_licenses(:per_channel), parts[..] + [under("B", sent("TV2", 3h))])[4]
    == :in_run(name("B"), 2, :new_run)
}
