#!/bin/sh
# Runs uploads of a large file that never finish through the built program, $PROGRAM. The same
# pieces are sent and refused in every round, and that mustn't cost more for a larger file.
set -eu

# Checks that the upload uses up its rounds and gets this verdict. That takes about a second, and
# several minutes if the pieces are hashed or copied in each round.
runs_out() {
  verdict=$1
  shift
  code=0
  timeout 30 "$PROGRAM" large --rounds 20000 "$@" > out || code=$?
  [ "$code" != 124 ] || { echo "$*: still running after 30 seconds"; exit 1; }
  grep -q '^network      20,000 rounds' out
  grep -q "^audit        $verdict" out
}

seq 1 3000000 > large
runs_out 'every rule held' --uploader mislabeled
runs_out 'BROKEN: a certificate has too few' --uploader stingy --liars 3 --lie corrupt
