import ./samples { cut_off, episode, license, repeat_terms, sent }

pub fn left(ledger: Ledger, number: Str) -> List<Text> {
  ledger.accounts[episode(number).key()].map(account => "{account.license} {account.runs_left()}")
}

pub fn reasons(ledger: Ledger) -> List<Reason> { ledger.unlicensed.map(each => each.reason) }

test "each episode has its own runs, and the latest transmission is the one too many" {
  ledger = fold([license("A")], [sent("TV1", 20h), sent("TV1", 0h), sent("TV2", 10h)])
  expect left(ledger, "1") == ["A 0"] and left(ledger, "2") == ["A 2"]
  expect ledger.unlicensed == [Unlicensed { transmission: sent("TV1", 20h), reason: :no_runs_left }]
}

test "an unlicensed transmission spends no run, and opens no repeat window" {
  terms = repeat_terms(1)
  unknown = Transmission { ..sent("TV1", 2h), episode: episode("3") }
  ledger =
    fold([license("A", terms)], [sent("TV1", -1h), sent("Teema", 1h), unknown, sent("TV1", 5h)])
  expect reasons(ledger) == [:outside_dates, :wrong_channel, :no_license]
  expect left(ledger, "1") == ["A 1"]
}

test "nothing at all is an empty ledger" {
  ledger = fold([], [])
  expect ledger.accounts.is_empty() and ledger.unlicensed.is_empty()
}

test "a whole showing resumes a program that was cut off just before its end" {
  ledger = fold([license("A")], [cut_off("TV1", 0h, 58m), sent("TV1", 3h, 1h)])
  expect left(ledger, "1") == ["A 1"]
}
