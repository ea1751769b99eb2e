#!/bin/sh
# Tests the output and exit codes of the built program, $PROGRAM. It runs in an empty folder.
set -eu

# Runs a command, saves what it prints in the files out and err, and checks its exit code.
expect_exit() {
  expected_code=$1
  shift
  code=0
  "$@" > out 2> err || code=$?
  if [ "$code" != "$expected_code" ]; then
    echo "$*: expected exit code $expected_code, but got $code: $(cat err)"
    exit 1
  fi
}

expect_text() {
  grep -qF -- "$2" "$1" || { echo "expected '$2' in $1, but got: $(cat "$1")"; exit 1; }
}

printf 'date,type,amount\n2026-01-05,contribution,1234.5\n' > ledger.csv
printf 'date,symbol,price\n2026-01-05,INDEX,100\n' > prices.csv
expect_exit 0 "$PROGRAM" ledger.csv prices.csv --index INDEX
expect_text out '1,234.50'

expect_exit 2 "$PROGRAM" missing prices.csv --index INDEX
expect_text err 'no such file or folder'

expect_exit 0 "$PROGRAM" --help
expect_text out usage

without_output() { "$@" >&-; }
expect_exit 3 without_output "$PROGRAM" ledger.csv prices.csv --index INDEX
expect_text err 'the report is incomplete'
