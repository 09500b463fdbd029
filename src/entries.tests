import ./samples { cut_off, license, name, repeat_terms, sent, standings }

fn mixed_log() -> List<Transmission> {
  [sent("TV1", 200h), sent("TV2", 0h), cut_off("TV1", 0h), sent("TV1", 1h), sent("TV1", 9h)]
}

test "each transmission is listed in order, with its run and its role" {
  expect standings([license("A", repeat_terms(1, :one_run))], mixed_log()) == [
    :in_run(name("A"), 1, :new_run),
    :in_run(name("A"), 1, :simulcast),
    :in_run(name("A"), 1, :resumed),
    :in_run(name("A"), 1, :free_repeat),
    :in_run(name("A"), 2, :new_run),
  ]
}

test "the same log costs a run more where each channel counts" {
  expect standings([license("A", repeat_terms(1, :per_channel))], mixed_log()) == [
    :in_run(name("A"), 1, :new_run),
    :in_run(name("A"), 2, :new_run),
    :in_run(name("A"), 1, :resumed),
    :in_run(name("A"), 1, :free_repeat),
    :unlicensed(:no_runs_left),
  ]
}
