#!/bin/sh
# Uses the library from a new project, as README.md says to. It runs in an empty folder.
set -eu

project=$(cd "$(dirname "$0")/.." && pwd)
ln -s "$project" runs
section=$PWD/section.md
sed -n '/^## The library/,/^## What/p' runs/README.md > "$section"

expect_output() {
  [ "$(cat out)" = "$1" ] || { echo "expected '$1', but got: $(cat out)"; exit 1; }
}

steps='stet new caller tool empty
cd caller
stet add ../runs/src desk/ledgers'
eval "$steps"
sed -nE 's/^    (stet|cd) /\1 /p' "$section" > out
expect_output "$steps"

sed -n '/^```stet/,/^```$/p' "$section" | grep -v '^```' > src/main.stet
stet run > out
expect_output 'Jäätie 1: 1'

# Every module but the command's can be imported, including any that's added later.
for file in ../runs/src/*.stet; do
  module=$(basename "$file" .stet)
  case $module in
    main) ;;
    ledgers) echo 'import desk/ledgers' ;;
    *) echo "import desk/ledgers/$module" ;;
  esac
done > src/main.stet

# The rest of what README.md names, with records that the caller builds.
cat >> src/main.stet <<'END'

fn name(text: Str) -> names.Name { names.Name.read(text) else panic("it isn't blank") }

fn period(start: Str, end: Str) -> calendar.Period {
  calendar.Period { start: calendar.parse_time(start), end: calendar.parse_time(end) }
}

fn main() {
  terms = licenses.Terms {
    period: period("2027-01-01 00:00", "2028-01-01 00:00"),
    channels: [name("TV1")],
    runs: 1,
    streaming: licenses.Streaming { days: 1, take_down_hours: 2 },
  }
  bought = [licenses.License { id: name("A"), series: name("S"), episodes: [name("1")], terms }]
  sent = transmissions.Transmission {
    reference: "first",
    episode: names.Episode { series: name("S"), name: name("1") },
    channel: name("TV1"),
    on_air: period("2027-01-04 21:00", "2027-01-04 22:00"),
    license: name("A"),
  }

  ledger = ledgers.fold(bought, [sent])
  if entries.list(ledger)[0].standing is :in_run(_, _, role) { Console.print(role.label) }
  Console.print(calendar.format_time(streaming.periods(ledger.all_accounts()[0])[0].end))

  february = period("2027-02-01 21:00", "2027-02-01 22:00")
  again = transmissions.Transmission { ..sent, on_air: february }
  forecast = schedules.check(bought, [sent], [again])
  Console.print(forecast.breaches[0].reason.label)

  online = calendar.Stretch { start: sent.on_air.start, end: again.on_air.start }
  built = listings.Row { reference: "built", episode: sent.episode, online }
  text = "series,episode,opens,closes\nS,1,2027-01-04 20:00,2027-01-05 00:00"
  rows = log_files.parse_listing(text, "web") + [built]
  for breach in listings.check(forecast.ledger, rows) { Console.print(breach.reason.label) }

  _ = ledgers.fold(bought, [sent, sent]) catch ledgers.Conflict(conflict) {
    if conflict == ledgers.Conflict.overlap(sent, sent) { Console.print("{conflict}") }
  }
}
END
stet run > out
expect_output 'new run
2027-01-05 23:00
no runs left
not aired yet
window has closed
first and first both have S episode 1 on TV1 at 2027-01-04 21:00'
