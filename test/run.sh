#!/bin/sh
# Tests the output and exit codes of the built program, $PROGRAM. It runs in an empty folder.
set -eu

# Runs a command, saves what it prints in the files out and err, and checks its exit code.
expect_exit() {
  expected_code=$1
  shift
  code=0
  "$@" > out 2> err || code=$?
  if [ "$code" != "$expected_code" ]; then
    echo "$*: expected exit code $expected_code, but got $code: $(cat err)"
    exit 1
  fi
}

expect_text() {
  grep -qF -- "$2" "$1" || { echo "expected '$2' in $1, but got: $(cat "$1")"; exit 1; }
}

printf 'bar flat 12x4\ncollar\n  around 24x12\n' > band.job
expect_exit 0 "$PROGRAM" band.job
expect_text out '1 blank, 85 mm total'

printf 'bar flat 12x4\ncollar\n  around 24x12 corner 7\n' > bad.job
expect_exit 1 "$PROGRAM" bad.job
expect_text err "can't be made"

expect_exit 2 "$PROGRAM" missing
expect_text err 'no such file or folder'

if [ -w /dev/full ]; then
  expect_exit 3 sh -c '"$PROGRAM" band.job > /dev/full'
  expect_text err 'the cut list is incomplete'
fi

expect_exit 2 "$PROGRAM" --unknown
expect_exit 0 "$PROGRAM" --help
expect_text out usage
