import ./samples { license, sent }

test "a schedule within the runs left passes, whatever was unlicensed before it" {
  logged = [sent("Teema", 0h), sent("TV1", 10h)]
  expect check([license("A")], logged, [sent("TV1", 20h)]).breaches.is_empty()
  expect check([license("A")], logged, []).breaches.is_empty()
}

test "each breach has its reason" {
  proposed = [sent("TV1", 20h), sent("TV1", 30h), sent("Teema", 40h), sent("TV1", 1000h)]
  expect check([license("A")], [sent("TV1", 10h)], proposed).breaches == [
    Unlicensed { transmission: proposed[1], reason: :no_runs_left },
    Unlicensed { transmission: proposed[2], reason: :wrong_channel },
    Unlicensed { transmission: proposed[3], reason: :outside_dates },
  ]
}

test "a schedule that takes the run of a logged transmission is in breach" {
  logged = [sent("TV1", 10h), sent("TV1", 30h)]
  expect check([license("A")], logged, [sent("TV1", 20h)]).breaches
    == [Unlicensed { transmission: logged[1], reason: :no_runs_left }]
}

test "a transmission can't be both logged and proposed" {
  expect check([], [sent("TV1", 0h)], [sent("TV1", 0h)]) fails :overlap(_, _)
}
