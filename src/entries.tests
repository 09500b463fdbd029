import ./ledgers
import ./licenses { FreeRepeats, Terms }
import ./samples { cut_off, license, name, plain_terms, sent }

fn standings(simulcast: licenses.Simulcast) -> List<Standing> {
  terms = Terms { ..plain_terms(), simulcast, free_repeats: FreeRepeats { count: 1, window: 48h } }
  log = [sent("TV1", 200h), sent("TV2", 0h), cut_off("TV1", 0h), sent("TV1", 1h), sent("TV1", 9h)]
  list(ledgers.fold([license("A", terms)], log)).map(entry => entry.standing)
}

test "each transmission is listed in order, with its run and its role" {
  expect standings(:one_run) == [
    :in_run(name("A"), 1, :new_run),
    :in_run(name("A"), 1, :simulcast),
    :in_run(name("A"), 1, :resumed),
    :in_run(name("A"), 1, :free_repeat),
    :in_run(name("A"), 2, :new_run),
  ]
}

test "the same log costs a run more where each channel counts" {
  expect standings(:per_channel) == [
    :in_run(name("A"), 1, :new_run),
    :in_run(name("A"), 2, :new_run),
    :in_run(name("A"), 1, :resumed),
    :in_run(name("A"), 1, :free_repeat),
    :unlicensed(:no_runs_left),
  ]
}
