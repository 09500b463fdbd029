import ./ledgers
import ./licenses { Streaming, Terms }
import ./samples { at, cut_off, episode, license, period, plain_terms, repeat_terms, sent }
import ./transmissions { Transmission }

fn streamed(streaming: Streaming?, log: [Transmission]) -> List<Period> {
  terms = Terms { ..repeat_terms(1, :one_run), streaming }
  periods(ledgers.fold([license("A", terms)], log).accounts[episode("1").key()][0])
}

test "the contract says which airings open a window" {
  log = [sent("TV1", 0h), sent("TV1", 30h), sent("TV1", 100h)]
  expect streamed(Streaming { days: 1 }, log)
    == [period(0h, 24h), period(30h, 54h), period(100h, 124h)]
  expect streamed(Streaming { days: 1, opened_by: :each_run }, log)
    == [period(0h, 24h), period(100h, 124h)]
  expect streamed(Streaming { days: 1, opened_by: :first_run }, log) == [period(0h, 24h)]
  expect streamed(each(none, Streaming { days: 0 }), log).is_empty()
}

test "windows that overlap or touch are one period" {
  log = [sent("TV1", 0h), sent("TV1", 10h), sent("TV1", 34h)]
  expect streamed(Streaming { days: 1 }, log) == [period(0h, 58h)]
}

test "a window is cut at the license's end, however long it is" {
  expect streamed(Streaming { days: each(1, 1 << 56) }, [sent("TV1", 990h)])
    == [period(990h, 1000h)]
}

test "resumed parts, second channels and unlicensed transmissions open nothing" {
  log = [cut_off("TV1", 0h), sent("TV2", 2m), sent("TV1", 2h), sent("Teema", 20h)]
  expect streamed(Streaming { days: 1 }, log) == [period(0h, 24h)]
}

test "take-down hours follow each period once, whichever airings open it" {
  log = [sent("TV1", 0h), sent("TV1", 10h), sent("TV1", 100h)]
  terms = Streaming { days: 1, take_down_hours: 6 }
  expect streamed(terms, log) == [period(0h, 40h), period(100h, 130h)]
  expect streamed(Streaming { ..terms, opened_by: :each_run }, log)
    == [period(0h, 30h), period(100h, 130h)]
  expect streamed(Streaming { ..terms, opened_by: :first_run }, log) == [period(0h, 30h)]
}

test "periods that take-down hours make overlap or touch are one" {
  terms = Streaming { days: 1, take_down_hours: 6 }
  expect streamed(terms, [sent("TV1", 0h), sent("TV1", 29h)]) == [period(0h, 59h)]
  expect streamed(terms, [sent("TV1", 0h), sent("TV1", 30h)]) == [period(0h, 60h)]
  expect streamed(terms, [sent("TV1", 0h), sent("TV1", 30h + 1ms)])
    == [period(0h, 30h), period(30h + 1ms, 60h + 1ms)]
}

test "take-down hours give nothing without days, even in the hour that comes twice" {
  time = each("2027-01-04 21:00", "2027-10-31 03:30+03:00", "2027-10-31 03:30+02:00")
  streaming = Streaming { days: 0, take_down_hours: 48 }
  terms = Terms { ..plain_terms(), period: period(0h, 9000h), streaming }
  ledger = ledgers.fold([license("A", terms)], [sent("TV1", calendar.parse_time(time) - at(0h))])
  account = ledger.accounts[episode("1").key()][0]
  expect account.runs.size == 1 and periods(account).is_empty()
}

test "take-down hours stop at the license's end, however many they are" {
  start = each(970h, 976h, 990h)
  expect streamed(Streaming { days: 1, take_down_hours: each(7, 1 << 56) }, [sent("TV1", start)])
    == [period(start, 1000h)]
}
