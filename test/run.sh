#!/bin/sh
# Tests the output and exit codes of the built program, $PROGRAM. It runs in an empty folder.
set -eu

# Runs a command, saves what it prints in the files out and err, and checks its exit code.
expect_exit() {
  expected_code=$1
  shift
  code=0
  "$@" > out 2> err || code=$?
  if [ "$code" != "$expected_code" ]; then
    echo "$*: expected exit code $expected_code, but got $code: $(cat err)"
    exit 1
  fi
}

expect_text() {
  grep -qF -- "$2" "$1" || { echo "expected '$2' in $1, but got: $(cat "$1")"; exit 1; }
}

# A day of hourly cycles: 20 minutes at 100 W and 40 at 2 W, which is 0.832 kWh a day.
awk 'BEGIN {
  print "time,power,shelf"
  for (minute = 0; minute < 1440; minute++) print minute * 60 "," (minute % 60 < 20 ? 100 : 2) ",4"
}' > steady.csv
expect_exit 0 "$PROGRAM" measure steady.csv
expect_text out '0.832 kWh/day'

expect_exit 1 "$PROGRAM" measure steady.csv --min-length 24h
expect_text out 'none is stable enough'

expect_exit 2 "$PROGRAM" measure missing
expect_text err 'no such file or folder'

expect_exit 0 "$PROGRAM" --help
expect_text out usage
