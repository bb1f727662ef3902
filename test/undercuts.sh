#!/bin/sh
# Tests the built program's whole reports, for undercuts that are hard to see.
set -eu
. "$(dirname "$0")/helpers.sh"

# Two sealed bubbles, of which the larger is listed first
write_model 'sphere 0,0,0,30' 'cut sphere 0,0,-18,5' 'cut sphere 3,2,14,9'
expect_report 1 --detail 20 << END
The mold locks: with 2 pieces, 1,336 mm² is trapped in 2 undercuts.

Piece  Pull               Takes  Only it frees  Under 2° draft
A      straight up    5,590 mm²      5,349 mm²         272 mm²
B      straight down  5,640 mm²      5,436 mm²         236 mm²

Undercut       Area  Near x,y,z
1         1,011 mm²  11,0,11
2           325 mm²  -2,4,-20
END

# A dimple that only the views find
write_model '# No sample of the first grid lies in this dimple' 'sphere 0,0,0,20' \
  'cut sphere 13,-15,2,1.5'
expect_report 1 --detail 5 --pulls up,down --pieces 2 << END
The mold locks: with 2 pieces, 7 mm² is trapped in 1 undercut.

Piece  Pull               Takes  Only it frees  Under 2° draft
A      straight up    2,804 mm²      2,548 mm²         256 mm²
B      straight down  2,548 mm²      2,548 mm²           0 mm²

Undercut   Area  Near x,y,z
1         7 mm²  12,-14,1
END
