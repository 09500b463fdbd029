import ./licenses { Terms }
import ./samples { cut_off, episode, license, name, period, plain_terms, repeat_terms, sent, under }

fn Ledger.left(self, number: Str) -> List<Text> {
  @accounts[episode(number).key()].map(account => "{account.license} {account.runs_left()}")
}

fn Ledger.reasons(self) -> List<Reason> { @unlicensed.map(each => each.reason) }

test "each episode has its own runs, and the latest transmission is the one too many" {
  ledger = fold([license("A")], [sent("TV1", 20h), sent("TV1", 0h), sent("TV2", 10h)])
  expect ledger.left("1") == ["A 0"] and ledger.left("2") == ["A 2"]
  expect ledger.unlicensed == [Unlicensed { transmission: sent("TV1", 20h), reason: :no_runs_left }]
}

test "an unlicensed transmission spends no run, and opens no repeat window" {
  terms = repeat_terms(1)
  unknown = Transmission { ..sent("TV1", 2h), episode: episode("3") }
  ledger =
    fold([license("A", terms)], [sent("TV1", -1h), sent("Teema", 1h), unknown, sent("TV1", 5h)])
  expect ledger.reasons() == [:outside_dates, :wrong_channel, :no_license]
  expect ledger.left("1") == ["A 1"]
}

test "the license that ends first is spent first, and then the first that was entered" {
  short = license("C", Terms { ..plain_terms(), period: period(0h, 500h), runs: 1 })
  ledger = fold([license("B"), license("A"), short], [sent("TV1", 0h), sent("TV1", 10h)])
  expect ledger.left("1") == ["C 0", "B 1", "A 2"]
}

test "a free repeat under one license comes before a run of another" {
  first = license("A", repeat_terms(1))
  second = license("B", Terms { ..plain_terms(), period: period(5h, 500h) })
  expect fold([first, second], [sent("TV1", 0h), sent("TV1", 10h)]).left("1") == ["B 2", "A 1"]
}

test "the reason given is that of the license that came nearest" {
  expired = license("A", Terms { ..plain_terms(), period: period(0h, 5h) })
  spent = license("B", Terms { ..plain_terms(), runs: 0 })
  expect fold([expired, spent], [sent("TV1", 10h), sent("Teema", 20h)]).reasons()
    == [:no_runs_left, :wrong_channel]
}

test "nothing at all is an empty ledger" {
  ledger = fold([], [])
  expect ledger.accounts.is_empty() and ledger.unlicensed.is_empty()
}

test "the choice of license doesn't look ahead, even to a channel that starts at the same moment" {
  both = license("B", Terms { ..plain_terms(), simulcast: :one_run })
  log = [sent("TV1", 0h), sent("TV2", 0h)]
  first_only = license("A", Terms { ..plain_terms(), channels: [name("TV1")] })
  second_only = license("A", Terms { ..plain_terms(), channels: [name("TV2")] })
  expect fold([first_only, both], log).left("1") == ["A 1", "B 1"]
  expect fold([second_only, both], log).left("1") == ["A 2", "B 1"]
}

test "the license that ends first is spent, even if only it could cover a later transmission" {
  wide = license("A", Terms { ..plain_terms(), period: period(0h, 500h), runs: 1 })
  narrow = license("B", Terms { ..plain_terms(), channels: [name("TV1")], runs: 1 })
  ledger = fold([wide, narrow], [sent("TV1", 0h), sent("TV2", 100h)])
  expect ledger.left("1") == ["A 0", "B 1"] and ledger.reasons() == [:no_runs_left]
}

test "a whole showing resumes a program that was cut off just before its end" {
  ledger = fold([license("A")], [cut_off("TV1", 0h, 58m), sent("TV1", 3h, 1h)])
  expect ledger.left("1") == ["A 1"]
}

test "a license is named as other names are matched" {
  log = [under(each("Ä-1", " ä-1 ", "a\u{308}-1"), sent("TV1", 0h))]
  expect fold([license("A-1"), license("Ä-1")], log).left("1") == ["A-1 2", "Ä-1 1"]
}

test "a row that names a license is told so, even if no license at all has its episode" {
  unknown = Transmission { ..sent("TV1", 0h), episode: episode("3") }
  expect fold([license("A")], [under(each("A", "B"), unknown)]).reasons() == [:no_such_license]
}

test "no run is held back for a later row that names its license" {
  one = Terms { ..plain_terms(), runs: 1 }
  ledger =
    fold([license("A", one), license("B", one)], [under("A", sent("TV1", 9h)), sent("TV1", 0h)])
  expect ledger.left("1") == ["A 0", "B 1"] and ledger.reasons() == [:no_runs_left]
}
