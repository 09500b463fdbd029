import ./samples { cut_off, plain_terms, repeat_terms, sent }

test "a repeat is free from the end of the paid airing to the end of the window, on any channel" {
  run = Run(sent("TV1", 0h))
  expect run.accepts(sent(each("TV1", "TV2"), each(1h, 48h)), :free_repeat, repeat_terms(1))
  expect not run.accepts(sent("TV2", each(0m, 59m, 48h + 1s)), :free_repeat, repeat_terms(1))
  expect not run.accepts(sent("TV1", 1h), :free_repeat, plain_terms())
}

test "a free repeat opens no window of its own" {
  var run = Run(sent("TV1", 0h))
  run.add(sent("TV1", 47h), :free_repeat, repeat_terms(2))
  expect run.accepts(sent("TV1", 48h), :free_repeat, repeat_terms(2))
  expect not run.accepts(sent("TV1", 49h), :free_repeat, repeat_terms(2))
}

test "a run has only as many free repeats as the contract gives" {
  var run = Run(sent("TV1", 0h))
  run.add(sent("TV1", 10h), :free_repeat, repeat_terms(1))
  expect not run.accepts(sent("TV1", 20h), :free_repeat, repeat_terms(1))
}

test "resuming uses no repeat, and a repeat may resume after the window has closed" {
  var run = Run(cut_off("TV1", 0h))
  run.add(sent("TV1", 1h), :resumed, repeat_terms(1))
  run.add(cut_off("TV1", 48h), :free_repeat, repeat_terms(1))
  run.add(sent("TV1", 49h), :resumed, repeat_terms(1))
  expect run.airings.map(airing => airing.transmissions.size) == [2, 2]
}

test "a repeat on two channels is one repeat, where the contract counts them as one" {
  terms = repeat_terms(2, :one_run)
  var run = Run(sent("TV1", 0h))
  run.add(sent("TV1", 10h), :free_repeat, terms)
  run.add(sent("TV2", 10h), :simulcast, terms)
  expect run.accepts(sent("TV1", 20h), :free_repeat, terms)
}

test "a channel that could join two repeats joins the earlier" {
  terms = repeat_terms(2, :one_run)
  var run = Run(sent("TV1", 0h))
  run.add(sent("TV1", 10h), :free_repeat, terms)
  run.add(sent("TV2", 10h, 1m), :simulcast, terms)
  run.add(sent("TV2", 10h + 2m), :free_repeat, terms)
  run.add(sent("Teema", 10h + 3m), :simulcast, terms)
  expect run.airings.map(airing => airing.transmissions.size) == [1, 3, 1]
}
