#!/bin/sh
# Tests the built program's whole reports, for pots with a blend near a recess.
set -eu
. "$(dirname "$0")/helpers.sh"

# A goblet with a hollow foot
write_model 'turn 35,0 33,6 8,14' 'cut turn 28,0 24,4' 'blend 10' 'tube 0,0,14,7 0,0,60,7' \
  'turn 7,55 ~38,65 40,120'
expect_report 0 --detail 20 << END
The mold releases in 3 pieces.

Piece  Pull                Takes  Only it frees  Under 2° draft
A      to the front   13,406 mm²      6,005 mm²       3,379 mm²
B      to the back    13,610 mm²      5,983 mm²       3,534 mm²
C      straight down   2,818 mm²      2,818 mm²           0 mm²
END

# A sugar bowl with a lid seat
write_model 'turn 30,0 ~55,30 42,70' 'cut turn 35,64 37,70' 'blend 6' 'tube 44,0,62,5 58,0,64,4' \
  'tube -44,0,62,5 -58,0,64,4'
expect_report 0 --detail 20 << END
The mold releases in 3 pieces.

Piece  Pull               Takes  Only it frees  Under 2° draft
A      to the front  12,360 mm²      6,218 mm²       2,167 mm²
B      to the back   12,467 mm²      6,300 mm²       2,207 mm²
C      straight up    5,212 mm²      5,212 mm²           0 mm²
END

# A sunken lid with a knob
write_model 'turn 36,0 45,14' 'cut turn 28,8 34,14' 'blend 6' 'tube 0,0,10,6 0,0,26,4'
expect_report 0 --detail 20 << END
The mold releases in 2 pieces.

Piece  Pull               Takes  Only it frees  Under 2° draft
A      straight up    7,107 mm²      7,107 mm²           0 mm²
B      straight down  8,080 mm²      8,080 mm²           0 mm²
END

# The same lid, with its cut ending just above the rim
write_model 'turn 36,0 45,14' 'cut turn 28,8 34.5,14.5' 'blend 6' 'tube 0,0,10,6 0,0,26,4'
expect_report 0 --detail 20 << END
The mold releases in 2 pieces.

Piece  Pull               Takes  Only it frees  Under 2° draft
A      straight up    7,107 mm²      7,107 mm²           0 mm²
B      straight down  8,080 mm²      8,080 mm²           0 mm²
END

# A real dovetail
write_model 'turn 35,0 33,6 8,14' 'cut turn 20,0 26,4' 'blend 10' 'tube 0,0,14,7 0,0,60,7' \
  'turn 7,55 ~38,65 40,120'
expect_report 1 --detail 20 << END
The mold locks: with 4 pieces, 88 mm² is trapped in 1 undercut.

Piece  Pull                                               Takes  Only it frees  Under 2° draft
A      to the left, 75° toward the front, 15° up     15,851 mm²      6,098 mm²         347 mm²
B      to the right, 75° toward the back, 15° down   13,708 mm²      3,640 mm²         528 mm²
C      to the front, 30° toward the right, 15° down   1,183 mm²      1,005 mm²           0 mm²
D      to the left, 15° down                            743 mm²        743 mm²           0 mm²

Undercut    Area  Near x,y,z
1         88 mm²  -24,-8,3
END

# A hollow that stops short of the surface
write_model 'turn 35,0 33,6 8,14' 'cut turn 27.5,0.5 24,4' 'blend 10' 'tube 0,0,14,7 0,0,60,7' \
  'turn 7,55 ~38,65 40,120'
expect_report 1 --detail 20 << END
The mold locks: with 2 pieces, 5,264 mm² is trapped in 1 undercut.

Piece  Pull               Takes  Only it frees  Under 2° draft
A      to the front  14,663 mm²     10,484 mm²       4,636 mm²
B      to the back   14,904 mm²     10,452 mm²       4,828 mm²

Undercut       Area  Near x,y,z
1         5,264 mm²  0,0,3
END

# A lid with a blended ring cut around its knob
write_model 'turn 36,0 45,14' 'blend 4' 'tube 0,0,10,7 0,0,26,4' 'blend 3' \
  'cut turn 14,14 16,8 28,8 34,14'
expect_report 0 --detail 20 << END
The mold releases in 2 pieces.

Piece  Pull               Takes  Only it frees  Under 2° draft
A      straight up    7,313 mm²      7,313 mm²           0 mm²
B      straight down  8,176 mm²      8,176 mm²           0 mm²
END

# A cup of two shapes, with a soft recess that stops short of their seam
write_model 'turn 30,0 32,8' 'turn 32,8 50,80' 'pour up 50,80' 'blend 5' 'cut turn 25,-10 21,4'
expect_report 0 --detail 20 << END
The mold releases in 1 piece.

Piece  Pull                Takes  Only it frees  Under 2° draft
A      straight down  23,608 mm²     23,608 mm²           0 mm²

Opening  Faces       Open  Covered
line 3   up     7,725 mm²    0 mm²
END

# Two shapes that overlap a little, with a soft recess that crosses their seam
write_model 'turn 28,0 32,10' 'turn 36,9.5 50,80' 'pour up 50,80' 'blend 5' \
  'cut turn 25,-10 18,16'
expect_report 0 --detail 20 << END
The mold releases in 1 piece.

Piece  Pull                Takes  Only it frees  Under 2° draft
A      straight down  25,762 mm²     25,762 mm²           0 mm²

Opening  Faces       Open  Covered
line 3   up     7,769 mm²    0 mm²
END

# A cup of three shapes, one of which is lifted by `at`, with a soft recess
write_model 'turn 30,0 32,8' 'turn at 0,0,8 32,0 40,30' 'turn 40,38 50,80' 'pour up 50,80' \
  'blend 5' 'cut turn 25,-10 21,4'
expect_report 0 --detail 20 << END
The mold releases in 1 piece.

Piece  Pull                Takes  Only it frees  Under 2° draft
A      straight down  23,791 mm²     23,791 mm²           0 mm²

Opening  Faces       Open  Covered
line 4   up     7,769 mm²    0 mm²
END
