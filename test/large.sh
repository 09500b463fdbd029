#!/bin/sh
# Runs every command on more than a broadcaster's whole catalog: 20,000 episodes and 220,000
# transmissions, plus one short program that airs 4,000 times, and a listing of 64,000 rows. It runs
# in an empty folder.
set -eu

awk 'BEGIN {
  terms = "\"first_day\": \"2020-01-01\", \"last_day\": \"2030-12-31\", \"channels\": [\"TV1\", \"TV2\"]," \
    "\"free_repeats\": {\"count\": 1, \"within_hours\": 48}, \"simulcast\": \"one_run\"," \
    "\"streaming\": {\"days\": 30}"
  episodes = "1"
  for (e = 2; e <= 20; e++) episodes = episodes "," e

  print "series,episode,channel,start,end,interrupted" > "log.csv"
  print "series,episode,channel,start,end" > "schedule.csv"
  print "series,episode,opens,closes" > "online.csv"
  print "[" > "contracts.json"
  for (s = 1; s <= 1000; s++) {
    printf "{\"id\": \"L%d\", \"series\": \"S%d\", \"episodes\": [%s], \"runs\": 4, %s},\n",
      s, s, episodes, terms > "contracts.json"
    for (e = 1; e <= 20; e++) {
      # Three runs, each with a simulcast and a free repeat. The last two are interrupted.
      for (year = 2021; year <= 2023; year++) {
        day = sprintf("%d-05-%02d", year, e)
        cut = year > 2021 ? "yes" : ""
        printf "S%d,%d,TV1,%s 10:00,%s 10:30,%s\n", s, e, day, day, cut > "log.csv"
        if (cut) printf "S%d,%d,TV1,%s 11:00,%s 11:30,\n", s, e, day, day > "log.csv"
        printf "S%d,%d,TV2,%s 10:00,%s 11:00,\n", s, e, day, day > "log.csv"
        printf "S%d,%d,TV2,%s 20:00,%s 21:00,\n", s, e, day, day > "log.csv"
      }
      # The second of these is one run too many.
      for (year = 2028; year <= 2029; year++)
        printf "S%d,%d,TV1,%d-05-01 10:00,%d-05-01 11:00\n", s, e, year, year > "schedule.csv"
      # One row is within its window, one goes up early, and one needs the schedule and stays up.
      printf "S%d,%d,2022-05-%02d 10:00,2022-05-31 00:00\n", s, e, e > "online.csv"
      printf "S%d,%d,2021-05-%02d 06:00,2021-05-31 00:00\n", s, e, e > "online.csv"
      printf "S%d,%d,2028-05-01 10:00,\n", s, e > "online.csv"
    }
  }

  printf "{\"id\": \"K\", \"series\": \"Short\", \"episodes\": [1], \"runs\": 2500, %s}]\n",
    terms > "contracts.json"
  for (n = 0; n < 4000; n++) {
    day = sprintf("%d-%02d-%02d", 2020 + int(n / 600), 1 + int(n / 50) % 12, 1 + int(n / 2) % 25)
    printf "Short,1,TV1,%s 1%d:00,%s 1%d:05,\n", day, n % 2, day, n % 2 > "log.csv"
    printf "Short,1,%s 1%d:00,%s 23:00\n", day, n % 2, day > "online.csv"
  }
}'

expect_count() {
  found=$(grep -cE -- "$2" out) || true
  [ "$found" = "$1" ] || { echo "expected $1 lines with '$2', but got $found"; exit 1; }
}

expect_online_breaches() {
  code=0
  "$PROGRAM" online "$@" > out || code=$?
  [ "$code" = 1 ] || { echo "expected online to exit with 1, but got $code"; exit 1; }
  expect_count 1 '^60,000 breaches'
  expect_count 20000 '06:00 .* 10:00 +not aired yet'
  expect_count 20000 '2031-01-01 00:00 +no end +outside'
}

"$PROGRAM" left contracts.json log.csv --today 2027-01-01 > out
expect_count 20000 ' 4 +3 +1 +0$'
expect_count 1 ' 2500 +2000 +500 +0$'

"$PROGRAM" log contracts.json log.csv > out
expect_count 62000 'new run'
expect_count 62000 'free repeat'
expect_count 60000 'simulcast'
expect_count 40000 'resumed'

"$PROGRAM" streaming contracts.json log.csv > out
expect_count 60000 '^S[0-9]'
expect_count 1 '^Short'

code=0
"$PROGRAM" check contracts.json log.csv schedule.csv > out || code=$?
[ "$code" = 1 ] || { echo "expected check to exit with 1, but got $code"; exit 1; }
expect_count 1 '^20,000 breaches'
expect_count 20000 '2029-05-01.*no runs left'

"$PROGRAM" streaming contracts.json log.csv --schedule schedule.csv > out
expect_count 80000 '^S[0-9]'

expect_online_breaches contracts.json log.csv online.csv
expect_count 20000 '2028-05-01 10:00 +2031-01-01 00:00 +window has closed'

expect_online_breaches contracts.json log.csv online.csv --schedule schedule.csv
expect_count 20000 '2028-05-31 10:00 +2031-01-01 00:00 +window has closed'

# Twelve hours for taking down move each period's close, and change nothing in the count.
sed 's/"days": 30/&, "take_down_hours": 12/' contracts.json > hours.json
"$PROGRAM" log contracts.json log.csv > counted
"$PROGRAM" log hours.json log.csv | cmp - counted

"$PROGRAM" streaming hours.json log.csv > out
expect_count 60000 '^S[0-9].* 10:00 .* 08:00$'

expect_online_breaches hours.json log.csv online.csv --schedule schedule.csv
expect_count 20000 '2028-05-31 22:00 +2031-01-01 00:00 +window has closed'

# Each series gets a second license that ends first, and every row names the original one.
awk '/"id": "L/ { sooner = $0; sub(/"L/, "\"M", sooner); sub(/2030-12-31/, "2029-12-31", sooner)
  print sooner } 1' contracts.json > both.json
for file in log schedule; do
  awk -F, 'NR == 1 { print $0 ",license"; next }
    { print $0 "," ($1 == "Short" ? "K" : "L" substr($1, 2)) }' $file.csv > named_$file.csv
done

"$PROGRAM" left both.json named_log.csv --today 2027-01-01 > out
expect_count 20000 ' L[0-9]+ .* 4 +3 +1 +0$'
expect_count 20000 ' M[0-9]+ .* 4 +0 +4 +0$'

"$PROGRAM" log both.json named_log.csv > out
expect_count 60000 'L[0-9]+ run [123]: simulcast'
expect_count 40000 'L[0-9]+ run [23]: resumed'

"$PROGRAM" streaming both.json named_log.csv > out
expect_count 60000 '^S[0-9]+ +[0-9]+ +L'
expect_count 0 ' M[0-9]'

code=0
"$PROGRAM" check both.json named_log.csv named_schedule.csv > out || code=$?
[ "$code" = 1 ] || { echo "expected check to exit with 1, but got $code"; exit 1; }
expect_count 20000 '2029-05-01.*no runs left'

expect_online_breaches both.json named_log.csv online.csv --schedule named_schedule.csv
expect_count 20000 '2028-05-31 10:00 +2031-01-01 00:00 +window has closed'
