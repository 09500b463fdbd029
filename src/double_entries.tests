import ./ledgers { fold }
import ./samples { license, name, sent, under }

test "an episode that a license has twice is refused" {
  expect fold([license("A"), license("a")], []) fails :listed_twice(_, _)
  doubled = License { ..license("A"), episodes: [name("1a"), name("1A")] }
  expect fold([doubled], []) fails :listed_twice(_, _)
}

test "entries may share an id if they share no episode" {
  more = License { ..license("A"), episodes: [name("3")] }
  other_series = License { ..license("A"), series: name("Karppi") }
  expect fold([license("A"), more, other_series], []).all_accounts().size == 5
}

test "an episode that a channel has twice at once is refused" {
  expect fold([], [sent("TV1", 0h), sent("tv1", each(0m, 59m))]) fails :overlap(_, _)
  expect fold([], [sent("TV1", 0h), sent("TV1", 1h)]).unlicensed.size == 2
}

test "rows that name different licenses still can't have a channel at once" {
  log = [under("A", sent("TV1", 0h)), under("B", sent("TV1", 0h))]
  expect fold([license("A"), license("B")], log) fails :overlap(_, _)
}
