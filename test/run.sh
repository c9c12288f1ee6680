#!/bin/sh
# Tests the output and exit codes of the built program, $PROGRAM. It runs in an empty folder.
set -eu

# Runs a command, saves what it prints in the files out and err, and checks its exit code.
expect_exit() {
  expected_code=$1
  shift
  code=0
  "$@" > out 2> err || code=$?
  if [ "$code" != "$expected_code" ]; then
    echo "$*: expected exit code $expected_code, but got $code: $(cat err)"
    exit 1
  fi
}

expect_text() {
  grep -qF -- "$2" "$1" || { echo "expected '$2' in $1, but got: $(cat "$1")"; exit 1; }
}

printf 'start: A-B-C\ntarget: A-C\n' > relay
expect_exit 0 "$PROGRAM" solve relay
expect_text out 'takes 1 tap and 1 removal'

printf 'start: A-B-C-D-E-A\ntarget: A-B-C-D-E\n' > ring
expect_exit 1 "$PROGRAM" solve - < ring
expect_text out 'all 132 networks'

expect_exit 2 "$PROGRAM" solve missing
expect_text err 'no such file or folder'

expect_exit 3 sh -c '"$0" solve relay > /dev/full' "$PROGRAM"
expect_text err 'the output is incomplete'

expect_exit 0 "$PROGRAM" --help
expect_text out usage
