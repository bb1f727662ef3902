#!/bin/sh
# Tests the built program's whole reports, for pots with pouring openings.
set -eu
. "$(dirname "$0")/helpers.sh"

# A tumbler
write_model 'turn 28,0 40,110' 'pour up 40,110'
expect_report 0 --detail 20 << END
The mold releases in 1 piece.

Piece  Pull                Takes  Only it frees  Under 2° draft
A      straight down  26,144 mm²     26,144 mm²           0 mm²

Opening  Faces       Open  Covered
line 2   up     5,112 mm²    0 mm²
END

# A mug on a foot ring
write_model 'turn 22,4 24,0 30,0 30,6 45,40 36,90' 'pour up 36,90' 'blend 5' \
  'tube 36,0,72,6 70,0,66,5 68,0,36,5 42,0,28,6'
expect_report 0 --detail 20 << END
The mold releases in 3 pieces.

Piece  Pull                Takes  Only it frees  Under 2° draft
A      to the front   13,226 mm²      7,125 mm²         612 mm²
B      to the back    13,429 mm²      7,202 mm²         847 mm²
C      straight down   2,175 mm²      2,175 mm²           0 mm²

Opening  Faces       Open  Covered
line 2   up     4,035 mm²    0 mm²
END

# A basket, whose handle covers some of its mouth
write_model 'turn 30,0 45,50' 'tube -42,0,44,4 -30,0,80,4 30,0,80,4 42,0,44,4' 'pour up 45,50'
expect_report 0 --detail 20 << END
The mold releases in 2 pieces.

Piece  Pull              Takes  Only it frees  Under 2° draft
A      to the front  9,320 mm²      7,373 mm²       1,814 mm²
B      to the back   9,442 mm²      7,441 mm²       1,963 mm²

Opening  Faces       Open  Covered
line 3   up     5,459 mm²  571 mm²
END

# A pot that's poured through a dovetail under its foot
write_model 'turn 20,4 14,0 40,0 36,60' 'pour down 20,4'
expect_report 1 --detail 17 --pieces 2 << END
The mold locks: with 2 pieces, 1,114 mm² is trapped in 1 undercut.

Piece  Pull                                             Takes  Only it frees  Under 2° draft
A      straight up                                 18,412 mm²     11,222 mm²           0 mm²
B      to the back, 75° toward the left, 15° down   4,973 mm²      4,973 mm²           0 mm²

Opening  Faces     Open  Covered
line 2   down   554 mm²  797 mm²

Undercut       Area  Near x,y,z
1         1,114 mm²  -14,-4,0
END

# Two necks
write_model '# Two necks' 'pour up at -22,0,20 12,30' 'turn 40,0 46,20' \
  'turn at -22,0,20 10,-2 12,30' 'turn at 22,0,20 10,-2 12,24' 'pour up at 22,0,20 8,25.5'
expect_report 0 --detail 20 << END
The mold releases in 2 pieces.

Piece  Pull               Takes  Only it frees  Under 2° draft
A      to the front  10,359 mm²      5,891 mm²       5,750 mm²
B      to the back   10,356 mm²      5,727 mm²       5,758 mm²

Opening  Faces     Open  Covered
line 2   up     466 mm²    0 mm²
line 6   up     169 mm²    0 mm²
END

# A beaker whose lines end in CR, with a draft that isn't a whole number
printf '# A beaker\rturn 28,0 34,40 36,100 # nearly upright\rpour up 36,100\r' > model
expect_report 0 --detail 20 --draft 2.5 << END
The mold releases in 1 piece.

Piece  Pull                Takes  Only it frees  Under 2.5° draft
A      straight down  23,474 mm²     23,474 mm²        13,085 mm²

Opening  Faces       Open  Covered
line 3   up     4,025 mm²    0 mm²
END

# No detail leaves a sliver at the rim.
write_model 'turn 28,0 40,110' 'pour up 40,110'
for detail in 1 2 3 5 8 11 13 17 22 37; do
  "$PROGRAM" model picture.svg --detail "$detail" > out
  grep -F 'The mold releases in 1 piece.' out
done
