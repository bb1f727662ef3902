# Notes

## Open questions
- **How many pieces are "a few"?** At most 4, unless the potter asks for another limit. So "trapped" means that none of the proposed pieces frees a spot, even if some other pull would.
- **Is a tiny undercut worth a piece?** Yes, since one overhang can lock the mold. The potter sees how little it frees, and can fill it in instead.
- **Must pieces clear each other?** The spec only asks for a clear path, so only the model is in a path's way. The order of removal, the pouring hole and whether a piece is all one lump of plaster are left to the potter.

## Rules that must always hold
1. A spot goes to a piece only if its path along that piece's pull is clear.
2. Every sample has exactly one piece, or is marked as trapped.
3. Every piece frees something that none of the others can.
4. Nothing is called trapped if one of my pieces frees it, or if I allowed another piece that would.
5. I'm never told that the mold releases when something was found trapped.
