#!/bin/sh
# Runs the built program with the most detail and pieces that it allows, on a rod with a bubble.
set -eu

printf 'tube 0,0,0,12 0,0,80,12\ncut sphere 0,0,30,5\n' > rod
code=0
"$PROGRAM" rod rod.svg --detail 500 --pieces 8 > out || code=$?
cat out
[ "$code" = 1 ]

# The bubble's true area is 314.2 mm². Its exact crossings with this grid add up to 313.
grep -qF 'with 2 pieces, 313 mm² is trapped in 1 undercut.' out
grep -qF '</svg>' rod.svg
