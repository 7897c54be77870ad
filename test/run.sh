#!/bin/sh
# Tests the output and exit codes of the built program, $PROGRAM. It runs in an empty folder.
set -eu

# Runs a command, saves what it prints in the files out and err, and checks its exit code.
expect_exit() {
  expected_code=$1
  shift
  code=0
  "$@" > out 2> err || code=$?
  if [ "$code" != "$expected_code" ]; then
    echo "$*: expected exit code $expected_code, but got $code: $(cat err)"
    exit 1
  fi
}

expect_text() {
  grep -qF -- "$2" "$1" || { echo "expected '$2' in $1, but got: $(cat "$1")"; exit 1; }
}

printf 'conclusion c: C\n  rests on: s\nsource s: S\n  firsthand\n' > sound
expect_exit 0 "$PROGRAM" sound
expect_text out 'It reaches firsthand evidence: c -> s'

printf 'conclusion c: C\n  rests on: c\n' > circular
expect_exit 1 "$PROGRAM" < circular
expect_text out 'Loop: c -> c'

expect_exit 2 "$PROGRAM" missing
expect_text err 'no such file or folder'

# A report that's lost doesn't pass for a verdict, good or bad.
if [ -c /dev/full ]; then
  for notebook in sound circular; do
    expect_exit 3 sh -c '"$0" "$1" > /dev/full' "$PROGRAM" "$notebook"
    expect_text err 'the report is incomplete'
  done
fi

expect_exit 0 "$PROGRAM" --help
expect_text out usage
