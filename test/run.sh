#!/bin/sh
# Tests the output and exit codes of the built program, $PROGRAM. It runs in an empty folder.
set -eu

# Runs a command, saves what it prints in the files out and err, and checks its exit code.
expect_exit() {
  expected_code=$1
  shift
  code=0
  "$@" > out 2> err || code=$?
  if [ "$code" != "$expected_code" ]; then
    echo "$*: expected exit code $expected_code, but got $code: $(cat err)"
    exit 1
  fi
}

expect_text() {
  grep -qF -- "$2" "$1" || { echo "expected '$2' in $1, but got: $(cat "$1")"; exit 1; }
}

printf 'customer,date,amount\nann,2026-01-01,10\nann,2026-02-01,10\n' > orders.csv
expect_exit 0 "$PROGRAM" score orders.csv --cutoff 2026-03-01 --as-of 2026-03-31
expect_text out 'ann,2,2026-01-01,2026-02-01'

expect_exit 2 "$PROGRAM" score missing --cutoff 2026-03-01 --as-of 2026-03-31
expect_text err 'no such file or folder'

expect_exit 0 "$PROGRAM" --help
expect_text out usage
