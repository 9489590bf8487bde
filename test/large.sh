#!/bin/sh
# Runs a large file and the most nodes through the built program, $PROGRAM.
set -eu

# Checks that each of the three readers gives the answer that's due, for both kinds of upload.
round_trip() {
  "$PROGRAM" "$@" --uploader honest --uploader inconsistent > out
  [ "$(grep -c 'the file, byte for byte' out)" = 3 ]
  [ "$(grep -c 'invalid, from pieces' out)" = 3 ]
}

seq 1 3000000 > large
round_trip large

seq 1 200000 > medium
round_trip medium --nodes 256
