#!/bin/sh
# Tests the output and exit codes of the built program, $PROGRAM. It runs in an empty folder.
set -eu

# Runs a command, saves what it prints in the files out and err, and checks its exit code.
expect_exit() {
  expected_code=$1
  shift
  code=0
  "$@" > out 2> err || code=$?
  if [ "$code" != "$expected_code" ]; then
    echo "$*: expected exit code $expected_code, but got $code: $(cat err)"
    exit 1
  fi
}

expect_text() {
  grep -qF -- "$2" "$1" || { echo "expected '$2' in $1, but got: $(cat "$1")"; exit 1; }
}

printf '###\n#..\n' > ell
expect_exit 0 "$PROGRAM" init
expect_exit 0 "$PROGRAM" submit bracket ell --height 40 --alloy Ti64 --due 2027-03-15
expect_text out 'part=bracket plate=1'

expect_exit 1 "$PROGRAM" submit tower ell --height 400 --alloy Ti64 --due 2027-03-15
expect_text err 'taller than the printer'

expect_exit 0 "$PROGRAM" --help
expect_text out usage
