import ./samples { cut_off, plain_terms, sent }

fn one_run() -> Terms { Terms { ..plain_terms(), simulcast: :one_run } }

test "an interrupted program resumes on its channel, up to the contract's limit" {
  airing = Airing(cut_off("TV1", 0h, 20m))
  expect airing.accepts(sent("tv1", each(20m, 1h, 3h + 20m)), :resumed, plain_terms())
  expect not airing.accepts(sent("TV1", each(19m, 3h + 20m + 1s)), :resumed, plain_terms())
  expect not airing.accepts(sent("TV2", 1h), :resumed, one_run())
}

test "a program that ran to its end isn't resumed" {
  expect not Airing(sent("TV1", 0h)).accepts(sent("TV1", 1h), :resumed, plain_terms())
}

test "a program can be split more than once, until a part finishes it" {
  var airing = Airing(cut_off("TV1", 0h))
  airing.add(cut_off("TV1", 1h), :resumed, plain_terms())
  airing.add(sent("TV1", 2h, 20m), :resumed, plain_terms())
  expect not airing.accepts(sent("TV1", 3h), :resumed, plain_terms())
}

test "simultaneous channels join only if the contract says so" {
  airing = Airing(sent("TV1", 0h))
  second = sent("TV2", each(0m, 5m))
  expect airing.accepts(second, :simulcast, one_run())
  expect not airing.accepts(second, :simulcast, plain_terms())
}

test "a channel that starts too late, or after a short program is over, isn't simultaneous" {
  expect not Airing(sent("TV1", 0h)).accepts(sent("TV2", 5m + 1s), :simulcast, one_run())
  expect not Airing(sent("TV1", 0h, 2m)).accepts(sent("TV2", 2m), :simulcast, one_run())
}

test "each channel of a simulcast resumes by itself" {
  var airing = Airing(cut_off("TV1", 0h))
  airing.add(sent("TV2", 0h), :simulcast, one_run())
  expect airing.accepts(sent("TV1", 2h), :resumed, one_run())
  expect not airing.accepts(sent("TV2", 2h), :resumed, one_run())
}
