import ./calendar { Period }
import ./licenses { License, Streaming, Terms }
import ./samples { at, episode, license, listed, name, period, plain_terms, sent, stretch, under }
import ./transmissions { Transmission }

fn streamed(id: Str, dates: Period, days: Size) -> License {
  license(id, Terms { ..plain_terms(), period: dates, streaming: Streaming { days } })
}

fn judged(licenses: [License], log: [Transmission], row: Row) -> List<(Stretch, Reason)> {
  check(ledgers.fold(licenses, log), [row]).map(breach => (breach.during, breach.reason))
}

test "a row passes for just the length of its window" {
  a = [streamed("A", period(0h, 100h), 1)]
  log = [sent("TV1", 10h)]
  expect judged(a, log, listed(10h, 34h)).is_empty()
  expect judged(a, log, listed(10h - 1us, 34h + 1us))
    == [(stretch(10h - 1us, 10h), :not_aired), (stretch(34h, 34h + 1us), :window_closed)]
}

test "a row that's never taken down goes through each reason in turn" {
  licenses = [streamed("A", period(5h, 100h), 1), license("B")]
  expect judged(licenses, [sent("TV1", 10h)], listed(-1h, none)) == [
    (stretch(-1h, 0h), :outside_dates),
    (stretch(0h, 5h), :no_rights),
    (stretch(5h, 10h), :not_aired),
    (stretch(34h, 100h), :window_closed),
    (stretch(100h, 1000h), :no_rights),
    (stretch(1000h, none), :outside_dates),
  ]
}

test "one license takes over from another, but a renewal needs an airing of its own" {
  licenses = [streamed("A", period(0h, 100h), 9), streamed("B", period(100h, 200h), 9)]
  row = listed(10h, 200h)
  expect judged(licenses, [sent("TV1", 10h), sent("TV1", 100h)], row).is_empty()
  expect judged(licenses, [sent("TV1", 10h), sent("TV1", 120h)], row)
    == [(stretch(100h, 120h), :not_aired)]
}

test "a breach goes on across licenses while its reason stays the same" {
  licenses = [streamed("A", period(0h, 100h), 1), streamed("B", period(100h, 200h), 1)]
  expect judged(licenses, [], listed(10h, 150h)) == [(stretch(10h, 150h), :not_aired)]
}

test "an airing under a license without streaming closes no window of another" {
  licenses = [streamed("A", period(0h, 100h), 1), license("B")]
  expect judged(licenses, [under("B", sent("TV1", 10h))], listed(10h, 20h))
    == [(stretch(10h, 20h), :not_aired)]
}

test "a window of no days has closed as soon as its run starts" {
  expect judged([streamed("A", period(0h, 100h), 0)], [sent("TV1", 10h)], listed(0h, 20h))
    == [(stretch(0h, 10h), :not_aired), (stretch(10h, 20h), :window_closed)]
}

test "a row may use only the licenses that have its episode, and its name if it gives one" {
  licenses = [streamed("A", period(0h, 100h), 1), streamed("B", period(0h, 200h), 1)]
  log = [sent("TV1", 10h)]
  row = listed(10h, 20h)
  expect judged(licenses, log, Row { ..row, license: name("a") }).is_empty()
  expect judged(licenses, log, Row { ..row, license: name("B") }) == [(row.online, :not_aired)]
  expect judged(licenses, log, Row { ..row, episode: episode("2") }) == [(row.online, :not_aired)]
  expect judged(licenses, log, Row { ..row, episode: episode("3") }) == [(row.online, :no_license)]
  expect judged(licenses, log, Row { ..row, episode: episode(each("1", "3")), license: name("C") })
    == [(row.online, :no_such_license)]
}

test "each row is judged by itself, and breaches that start together keep their rows' order" {
  rows = [listed(5h, 9h), listed(2h, none), listed(5h, 6h), listed(5h, 9h)]
  expect check(ledgers.fold([], []), rows).map(breach => breach.row)
    == [rows[1], rows[0], rows[2], rows[3]]
}

test "a license that lasts until 9999-12-31 never ends, and nor does a window that it cuts" {
  last = calendar.parse_time("9999-12-31 24:00") - at(0h)
  log = [sent("TV1", 10h)]
  one_day = [streamed("A", period(0h, last), 1)]
  expect judged(one_day, log, listed(10h, none)) == [(stretch(34h, none), :window_closed)]
  expect judged(one_day, log, listed(last, none)) == [(stretch(last, none), :window_closed)]
  expect judged(one_day, log, listed(10h, last)) == [(stretch(34h, last), :window_closed)]
  expect judged(one_day, [], listed(10h, none)) == [(stretch(10h, none), :not_aired)]

  for_good: Size = 9_999_999
  expect judged([streamed("A", period(0h, last), for_good)], log, listed(10h, none)).is_empty()
  expect judged([streamed("A", period(0h, last - 24h), for_good)], log, listed(10h, none))
    == [(stretch(last - 24h, none), :outside_dates)]
}

test "a huge number of take-down hours is like a huge number of days" {
  last = calendar.parse_time("9999-12-31 24:00") - at(0h)
  dates = period(0h, each(100h, last - 24h, last))
  streaming = Streaming { days: 1, take_down_hours: each(99_999_999, 1 << 56) }
  by_hours = license("A", Terms { ..plain_terms(), period: dates, streaming })
  log = [sent("TV1", 10h)]
  expect judged([by_hours], log, listed(0h, none))
    == judged([streamed("A", dates, 9_999_999)], log, listed(0h, none))
}
