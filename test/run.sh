#!/bin/sh
# Tests the output and exit codes of the built program, $PROGRAM. It runs in an empty folder.
set -eu

# Runs a command, saves what it prints in the files out and err, and checks its exit code.
expect_exit() {
  expected_code=$1
  shift
  code=0
  "$@" > out 2> err || code=$?
  if [ "$code" != "$expected_code" ]; then
    echo "$*: expected exit code $expected_code, but got $code: $(cat err)"
    exit 1
  fi
}

expect_text() {
  grep -qF -- "$2" "$1" || { echo "expected '$2' in $1, but got: $(cat "$1")"; exit 1; }
}

seq 1 20000 > numbers
expect_exit 0 "$PROGRAM" numbers
expect_text out 'reader 2     the file, byte for byte'

expect_exit 2 "$PROGRAM" missing
expect_text err 'no such file or folder'

expect_exit 2 "$PROGRAM" --readers 99999999999
expect_text err --readers
[ ! -s out ]

expect_exit 0 "$PROGRAM" --help
expect_text out usage
expect_text out '--near LIST'
expect_text out 'readers fetch each upload (0 to 100000)'
