#!/bin/sh
# Tests the output and exit codes of the built program, $PROGRAM. It runs in an empty folder.
set -eu

# Runs a command, saves what it prints in the files out and err, and checks its exit code.
expect_exit() {
  expected_code=$1
  shift
  code=0
  "$@" > out 2> err || code=$?
  if [ "$code" != "$expected_code" ]; then
    echo "$*: expected exit code $expected_code, but got $code: $(cat err)"
    exit 1
  fi
}

expect_text() {
  grep -qF -- "$2" "$1" || { echo "expected '$2' in $1, but got: $(cat "$1")"; exit 1; }
}

cp -R "$(dirname "$0")/../example/." .
expect_exit 1 "$PROGRAM" check . week.csv
diff report.txt out

head -n 2 week.csv > monday.csv
expect_exit 0 "$PROGRAM" check . monday.csv
expect_text out '0 findings in 1 play.'

expect_exit 0 "$PROGRAM" times . week.csv
expect_text out 'Tue 2027-01-12 00:03:00  week.csv:6'

printf 'station,start,track\nCoast,2027-01-11 06:00,caf\351\n' > latin1.csv
expect_exit 2 "$PROGRAM" check . latin1.csv
expect_text err "latin1.csv:2: this line isn't UTF-8"

expect_exit 2 "$PROGRAM" times missing missing.csv
expect_text err 'no such file or folder'

# A report that's lost mustn't pass for a clean one.
if [ -w /dev/full ]; then
  expect_exit 3 sh -c '"$PROGRAM" check . monday.csv > /dev/full'
  expect_text err 'the output is incomplete'
fi

expect_exit 0 "$PROGRAM" --help
expect_text out usage
