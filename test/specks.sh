#!/bin/sh
# Tests the built program on a mug that keeps trapping specks between its samples.
set -eu

cat > mug << END
turn 27,3 26,0 32,0 ~49,45 33,90
tube 31.9,-7.4,41,4 ~62.1,-14.4,45,4 ~62.1,-14.4,15,4 31.9,-7.4,17,4
END

for detail in 10 25; do
  "$PROGRAM" mug picture.svg --detail $detail --pieces 8
done

code=0
"$PROGRAM" mug picture.svg --detail 10 > out || code=$?
cat out
[ "$code" = 1 ]
grep -q '^Undercut' out
grep -qF "<text y='4'>1</text>" picture.svg
