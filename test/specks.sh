#!/bin/sh
# Tests the built program on a mug that keeps trapping specks between its samples.
set -eu
mug=$(dirname "$0")/specked_mug.txt

for detail in 10 25; do
  "$PROGRAM" "$mug" picture.svg --detail $detail --pieces 8
done

code=0
"$PROGRAM" "$mug" picture.svg --detail 10 > out || code=$?
cat out
[ "$code" = 1 ]
grep -q '^Undercut' out
grep -qF "<text y='4'>1</text>" picture.svg
