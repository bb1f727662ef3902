#!/bin/sh
# Tests the built program's whole reports, for molds that start from the potter's own pulls.
set -eu
. "$(dirname "$0")/helpers.sh"

# A tumbler
write_model 'turn 28,0 40,110' 'pour up 40,110'
expect_report 0 --detail 20 --pulls left,right << END
The mold releases in 2 pieces.

Piece  Pull               Takes  Only it frees  Under 2° draft
A      to the left   13,033 mm²     11,500 mm²       1,480 mm²
B      to the right  13,111 mm²     11,546 mm²       1,565 mm²

Opening  Faces       Open  Covered
line 2   up     5,112 mm²    0 mm²
END

# Straight down frees as much as the back does, but would leave the front nothing to do.
expect_report 0 --detail 20 --pulls front << END
The mold releases in 2 pieces.

Piece  Pull               Takes  Only it frees  Under 2° draft
A      to the front  13,026 mm²     11,546 mm²       1,480 mm²
B      to the back   13,118 mm²     11,500 mm²       1,565 mm²

Opening  Faces       Open  Covered
line 2   up     5,112 mm²    0 mm²
END
[ ! -s notes ]

expect_report 0 --detail 20 --pulls up --pieces 2 << END
The mold releases in 1 piece.

Piece  Pull                Takes  Only it frees  Under 2° draft
A      straight down  26,144 mm²     26,144 mm²           0 mm²

Opening  Faces       Open  Covered
line 2   up     5,112 mm²    0 mm²
END
grep -qF '(straight up) is left out' notes

# A bowl on a foot ring
write_model 'turn 20,8 21,0 30,0 60,50' 'pour up 60,50'
expect_report 0 --detail 20 --pulls front,back << END
The mold releases in 1 piece.

Piece  Pull                Takes  Only it frees  Under 2° draft
A      straight down  20,266 mm²     20,266 mm²           0 mm²

Opening  Faces        Open  Covered
line 2   up     11,124 mm²    0 mm²
END
grep -qF '(to the front) is left out' notes
grep -qF '(to the back) is left out' notes

# A mug on a foot ring
write_model 'turn 22,4 24,0 30,0 30,6 45,40 36,90' 'pour up 36,90' 'blend 5' \
  'tube 36,0,72,6 70,0,66,5 68,0,36,5 42,0,28,6'
expect_report 1 --detail 20 --pulls front,back --pieces 2 << END
The mold locks: with 2 pieces, 2,175 mm² is trapped in 1 undercut.

Piece  Pull               Takes  Only it frees  Under 2° draft
A      to the front  13,226 mm²     12,537 mm²         612 mm²
B      to the back   13,429 mm²     12,468 mm²         847 mm²

Opening  Faces       Open  Covered
line 2   up     4,035 mm²    0 mm²

Undercut       Area  Near x,y,z
1         2,175 mm²  2,-1,4
END

expect_report 0 --detail 20 --pulls down,back << END
The mold releases in 3 pieces.

Piece  Pull                Takes  Only it frees  Under 2° draft
A      straight down  14,082 mm²      2,175 mm²       1,492 mm²
B      to the back     7,448 mm²      7,202 mm²         159 mm²
C      to the front    7,301 mm²      7,125 mm²         149 mm²

Opening  Faces       Open  Covered
line 2   up     4,035 mm²    0 mm²
END

# A bowl on three feet
write_model 'turn 20,12 46,34 50,70' 'pour up 50,70' 'blend 5' 'tube 25,0,22,8 32,0,4,5' \
  'tube -12.5,21.65,22,8 -16,27.7,4,5' 'tube -12.5,-21.65,22,8 -16,-27.7,4,5'
expect_report 0 --detail 20 --pulls 30,150,270 << END
The mold releases in 3 pieces.

Piece  Pull                                     Takes  Only it frees  Under 2° draft
A      to the front, 30° toward the right  10,534 mm²      3,311 mm²       1,346 mm²
B      to the right, 60° toward the back    6,614 mm²      3,390 mm²         397 mm²
C      to the left                          3,482 mm²      3,482 mm²          26 mm²

Opening  Faces       Open  Covered
line 2   up     7,555 mm²    0 mm²
END

# A ball with a pit
write_model 'sphere 0,0,0,30' 'cut tube 2.83,-3.75,1.71,7 19.79,-26.27,11.97,8'
expect_report 0 --detail 20 --pulls 37/20,217/-20 << END
The mold releases in 2 pieces.

Piece  Pull                                            Takes  Only it frees  Under 2° draft
A      to the front, 37° toward the right, 20° up  6,792 mm²      6,619 mm²       1,304 mm²
B      to the back, 37° toward the left, 20° down  5,645 mm²      5,471 mm²         184 mm²
END

# A drum
write_model 'turn 30,0 30,60'
expect_report 0 --detail 20 --pulls down,up << END
The mold releases in 2 pieces.

Piece  Pull               Takes  Only it frees  Under 2° draft
A      straight down  8,390 mm²      2,790 mm²       5,593 mm²
B      straight up    8,426 mm²      2,790 mm²       5,629 mm²
END

# A tumbler, with one pull that's named in two ways
write_model 'turn 28,0 40,110' 'pour up 40,110'
expect_report 0 --detail 20 --pulls front,0,back --pieces 3 << END
The mold releases in 2 pieces.

Piece  Pull               Takes  Only it frees  Under 2° draft
A      to the front  13,026 mm²     11,546 mm²       1,480 mm²
B      to the back   13,118 mm²     11,500 mm²       1,565 mm²

Opening  Faces       Open  Covered
line 2   up     5,112 mm²    0 mm²
END
grep -qF 'entry 2 of --pulls (to the front) is left out' notes

# A dish, whose only pull frees nothing
write_model 'turn 10,0 40,10' 'pour up 40,10'
expect_report 1 --detail 20 --pulls up --pieces 1 << END
The mold locks: with 0 pieces, 5,118 mm² is trapped in 1 undercut.

Piece  Pull  Takes  Only it frees  Under 2° draft

Opening  Faces       Open  Covered
line 2   up     4,880 mm²    0 mm²

Undercut       Area  Near x,y,z
1         5,118 mm²  0,0,0
END
grep -qF '(straight up) is left out' notes
