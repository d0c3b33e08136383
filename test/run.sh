#!/bin/sh
# Tests the output and exit codes of the built program, $PROGRAM. It runs in an empty folder.
set -e
set -u
example=$(dirname "$0")/../example

# Runs a command, saves what it prints in the files out and err, and checks its exit code.
expect_exit() {
  expected_code=$1
  shift
  code=0
  "$@" > out 2> err || code=$?
  if [ "$code" != "$expected_code" ]; then
    echo "$*: expected exit code $expected_code, but got $code: $(cat err)"
    exit 1
  fi
}

expect_text() {
  grep -qF -- "$2" "$1" || { echo "expected '$2' in $1, but got: $(cat "$1")"; exit 1; }
}

expect_exit 1 "$PROGRAM" actuals "$example/actuals.csv"
expect_text err "there's no ledger"

expect_exit 0 "$PROGRAM" init "$example/limits.json" --zone Europe/London
expect_exit 0 "$PROGRAM" actuals "$example/actuals.csv"
expect_text out 'New drivers: Ann, Bo, Cy, Dee'
expect_exit 0 "$PROGRAM" roster "$example/roster.csv"

expect_exit 2 "$PROGRAM" nonsense
expect_exit 0 "$PROGRAM" --help
expect_text out usage
