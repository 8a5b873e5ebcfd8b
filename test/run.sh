#!/bin/sh
# Tests the output and exit codes of the built program, $PROGRAM. It runs in an empty folder.
set -eu

# Runs a command, saves what it prints in the files out and err, and checks its exit code.
expect_exit() {
  expected_code=$1
  shift
  code=0
  "$@" > out 2> err || code=$?
  if [ "$code" != "$expected_code" ]; then
    echo "$*: expected exit code $expected_code, but got $code: $(cat err)"
    exit 1
  fi
}

expect_text() {
  grep -qF -- "$2" "$1" || { echo "expected '$2' in $1, but got: $(cat "$1")"; exit 1; }
}

printf 'customer,date,amount\nann,2026-01-01,10\nann,2026-02-01,10\n' > orders.csv
expect_exit 0 "$PROGRAM" score orders.csv --cutoff 2026-03-01 --as-of 2026-03-31
expect_text out 'ann,2,2026-01-01,2026-02-01'

expect_exit 2 "$PROGRAM" score missing --cutoff 2026-03-01 --as-of 2026-03-31
expect_text err 'no such file or folder'

expect_exit 0 "$PROGRAM" --help
expect_text out usage

# A closed pipe ends the program quietly, unless its campaign has been recorded.
for day in 05 12 19 26; do echo "bob,2026-01-$day,50"; done >> orders.csv
for month in 03 04 05 06 07 08 09 10 11 12; do echo "ann,2026-$month-28,10"; done >> orders.csv
echo customer,opted_out,last_contacted > contacts.csv
remind_into_closed_pipe() {
  python3 -c '
import os, subprocess, sys
reader, writer = os.pipe()
os.close(reader)
code = subprocess.run(sys.argv[1:], stdout=writer).returncode
sys.exit(code if code >= 0 else 128 - code)
' "$PROGRAM" remind orders.csv --cutoff 2026-12-31 --as-of 2026-12-31 --contacts contacts.csv \
    --budget 5 --cost 1 --log log.csv "$@"
}

for out in "" --out=/dev/stdout --out=/dev/fd/1; do
  : > log.csv
  expect_exit 141 remind_into_closed_pipe $out
  expect_exit 3 remind_into_closed_pipe $out --record
  expect_text err 'the campaign is recorded'
  expect_text log.csv 'bob,2026-12-31,reminded,1.00'
done
