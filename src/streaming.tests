import ./ledgers
import ./licenses { FreeRepeats, Streaming, Terms }
import ./samples { cut_off, episode, license, period, plain_terms, sent }
import ./transmissions { Transmission }

fn streamed(streaming: Streaming?, log: [Transmission]) -> List<Period> {
  free_repeats = FreeRepeats { count: 1, window: 48h }
  terms = Terms { ..plain_terms(), free_repeats, simulcast: :one_run, streaming }
  periods(ledgers.fold([license("A", terms)], log).accounts[episode("1").key()][0])
}

test "the contract says which airings open a window" {
  log = [sent("TV1", 0h), sent("TV1", 30h), sent("TV1", 100h)]
  expect streamed(Streaming { days: 1 }, log)
    == [period(0h, 24h), period(30h, 54h), period(100h, 124h)]
  expect streamed(Streaming { days: 1, opened_by: :each_run }, log)
    == [period(0h, 24h), period(100h, 124h)]
  expect streamed(Streaming { days: 1, opened_by: :first_run }, log) == [period(0h, 24h)]
  expect streamed(each(none, Streaming { days: 0 }), log).is_empty()
}

test "windows that overlap or touch are one period" {
  log = [sent("TV1", 0h), sent("TV1", 10h), sent("TV1", 34h)]
  expect streamed(Streaming { days: 1 }, log) == [period(0h, 58h)]
}

test "a window is cut at the license's end, however long it is" {
  expect streamed(Streaming { days: each(1, 1 << 56) }, [sent("TV1", 990h)])
    == [period(990h, 1000h)]
}

test "resumed parts, second channels and unlicensed transmissions open nothing" {
  log = [cut_off("TV1", 0h), sent("TV2", 2m), sent("TV1", 2h), sent("Teema", 20h)]
  expect streamed(Streaming { days: 1 }, log) == [period(0h, 24h)]
}
