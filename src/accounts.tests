import ./samples { cut_off, episode, name, plain_terms, repeat_terms, sent }

fn account(terms: Terms) -> Account { Account(name("A"), episode("1"), terms) }

test "runs are spent until none are left" {
  var spending = account(plain_terms())
  spending.add(sent("TV1", 0h), :new_run)
  expect spending.runs_left() == 1
  spending.add(sent("TV2", 5h), :new_run)
  expect spending.runs_left() == 0 and not spending.accepts(sent("TV1", 9h), :new_run)
}

test "all of a transmission has to be within the dates" {
  fresh = account(plain_terms())
  expect fresh.mismatch(sent("TV1", each(0h, 999h))) is none
  expect fresh.mismatch(sent("TV1", each(-1s, 999h + 1s))) == :outside_dates
}

test "another channel or episode isn't covered" {
  fresh = account(plain_terms())
  expect fresh.mismatch(sent("Teema", 0h)) == :wrong_channel
  expect fresh.mismatch(Transmission { ..sent("TV1", 0h), episode: episode("2") }) == :no_license
}

test "the last run keeps its free repeat, but nothing is free after the license ends" {
  var spending = account(Terms { ..repeat_terms(1), runs: 1 })
  spending.add(cut_off("TV1", 998h), :new_run)
  expect spending.accepts(sent("TV2", 999h), :free_repeat)
  expect not spending.accepts(sent("TV1", 1000h), each(Role.all))
}

test "a repeat goes to the run whose window closes first" {
  var spending = account(repeat_terms(1))
  spending.add(sent("TV1", 0h), :new_run)
  spending.add(sent("TV2", 5m), :new_run)
  spending.add(sent("TV1", 10h), :free_repeat)
  expect spending.accepts(sent("TV1", 48h + 5m), :free_repeat)
}
