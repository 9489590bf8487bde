#!/bin/sh
# Runs the largest repair through the built program, $PROGRAM: the most nodes, with as many wiped as
# the backup can bear. That takes minutes on the build that `stet test` makes, so run it by hand:
#
#     stet build && PROGRAM=tmp/main slow/repair.sh
set -eu

folder=$(mktemp -d)
trap 'rm -r "$folder"' EXIT

seq 1 200000 > "$folder/medium"
wiped=$(seq -s , 0 169)
"$PROGRAM" "$folder/medium" --nodes 256 --liars 0 --wipe "$wiped" --repair > "$folder/out"
grep -q '^repair       170 rebuilt, held by 256$' "$folder/out"
[ "$(grep -c '^restore .* the file, byte for byte' "$folder/out")" = 3 ]
