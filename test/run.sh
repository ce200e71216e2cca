#!/bin/sh
# Tests the output and exit codes of the built program, $PROGRAM. It runs in an empty folder.
set -eu

# Runs a command, saves what it prints in the files out and err, and checks its exit code.
expect_exit() {
  expected_code=$1
  shift
  code=0
  "$@" > out 2> err || code=$?
  if [ "$code" != "$expected_code" ]; then
    echo "$*: expected exit code $expected_code, but got $code: $(cat err)"
    exit 1
  fi
}

expect_text() {
  grep -qF -- "$2" "$1" || { echo "expected '$2' in $1, but got: $(cat "$1")"; exit 1; }
}

expect_exit 0 "$PROGRAM" --help
expect_text out usage

expect_exit 0 "$PROGRAM" --order 3,1,2 --view live --tick 0s late-charge:3 late-charge:2
expect_text out 'tick 319'
expect_text out 'here comes Clockwork (#3)'
expect_text out '1. Clockwork (#3)'
expect_text err 'dropped late-charge:2'

expect_exit 2 "$PROGRAM" --order 3,1
expect_text err 'must list horses 1 to N'
