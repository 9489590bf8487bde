#!/bin/sh
# Runs a large file and the most nodes through the built program, $PROGRAM.
set -eu

# Checks that each of the three readers gives the answer that's due, for both kinds of upload.
round_trip() {
  "$PROGRAM" "$@" --uploader honest --uploader inconsistent > out
  [ "$(grep -c 'the file, byte for byte' out)" = 3 ]
  [ "$(grep -c 'invalid, from pieces' out)" = 3 ]
}

seq 1 3000000 > large
round_trip large

seq 1 200000 > medium
round_trip medium --nodes 256

# Checks that the nodes heal after each wipe, and that the three restores then give the file.
heals() {
  "$PROGRAM" "$@" --repair > out
  [ "$(grep -c '^restore .* the file, byte for byte' out)" = 3 ]
}

heals large --uploader stingy --lie corrupt --wipe 1,2 --wipe 3,5 --wipe 6
[ "$(grep -c 'rebuilt, held by 5$' out)" = 4 ]

# slow/repair.sh wipes as many as the backup can bear.
heals medium --nodes 256 --wipe 0,1,2,253,254,255
[ "$(grep -c 'rebuilt, held by 171$' out)" = 2 ]

# The fewest nodes nearby that are allowed. Some of them lie, so the restore has to time out.
"$PROGRAM" medium --nodes 256 --near "$(seq -s , 170 255)" > out
[ "$(grep -c '^restore .* the file, byte for byte, from pieces' out)" = 3 ]

# Every piece has to come from afar, and from the last nodes that a reader would try.
"$PROGRAM" --nodes 256 --liars 0 --wipe "$(seq -s , 0 169)" --near "$(seq -s , 0 85)" > out
[ "$(grep -c "^restore .* the file, byte for byte, from pieces $(seq -s ' ' 170 255)$" out)" = 3 ]

# The most readers that are allowed, each of whom has to time out.
"$PROGRAM" --readers 100000 --near 0,1,2 > out
[ "$(grep -c '^restore .* the file, byte for byte, from pieces 1 2 3$' out)" = 100000 ]
