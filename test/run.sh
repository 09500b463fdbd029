#!/bin/sh
# Tests the output and exit codes of the built program, $PROGRAM. It runs in an empty folder.
set -eu

# Runs a command, saves what it prints in the files out and err, and checks its exit code.
expect_exit() {
  expected_code=$1
  shift
  code=0
  "$@" > out 2> err || code=$?
  if [ "$code" != "$expected_code" ]; then
    echo "$*: expected exit code $expected_code, but got $code: $(cat err)"
    exit 1
  fi
}

expect_text() {
  grep -qF -- "$2" "$1" || { echo "expected '$2' in $1, but got: $(cat "$1")"; exit 1; }
}

cat > contracts.json <<'END'
[{"id": "A", "series": "Jäätie", "episodes": [1], "channels": ["TV1"], "runs": 1,
  "first_day": "2001-01-01", "last_day": "9999-12-31"}]
END
echo 'series,episode,channel,start,end,interrupted' > log.csv
expect_exit 0 "$PROGRAM" left contracts.json log.csv
expect_text out 'Jäätie  1        A        9999-12-31     1     0     1       0'

echo 'JÄÄTIE,1,tv1,2027-01-04 21:00,2027-01-04 21:50,' >> log.csv
echo 'Jäätie,1,TV1,2027-01-05 21:00,2027-01-05 21:50,' >> log.csv
expect_exit 1 "$PROGRAM" log contracts.json log.csv
expect_text out 'A run 1: new run'
expect_text out 'UNLICENSED: no runs left'

expect_exit 2 "$PROGRAM" left contracts.json missing
expect_text err 'no such file or folder'

expect_exit 0 "$PROGRAM" --help
expect_text out usage
