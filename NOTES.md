# Notes

## Open questions
None.

## Rules that must always hold
1. A spot goes to a piece only if its path along that piece's pull is clear, whoever chose the pull.
2. Every sample is exactly one of these: open, taken by one piece, or trapped.
3. An opening never hides an undercut. A spot is open only if it lies in an opening that the potter described, and its path out that way is clear.
4. Every piece frees something that isn't open and that no other piece can free, even if the potter named its pull.
5. No sample is called trapped if it's open, if one of the pieces frees it, or if the potter allowed another piece that would.
6. The mold is never said to release when something was found trapped, and never said to lock unless the report lists an undercut.
7. Keeping one of the potter's pulls never makes an added piece free less trapped area.
8. A blend adds no clay across the open mouth of a turned recess just because the cut ended there.
9. A cut removes no more clay than the potter described, so a real undercut is never cut away and called released.
10. The picture never replaces the model, or any ordinary file whose name doesn't end in `.svg`, even one that's made while the mold is being planned.

## Other rules
Neither SPEC.md nor README.md gives these. The owner has settled the two that say so, and the rest are the program's own.

### Choosing pieces
- Even a tiny undercut is worth a piece. The potter sees how little it frees, and can fill it in instead. The owner has settled this.
- Without `--pulls`, the greedy choice is run from nothing and from each pair of opposite pulls. The least trapped area wins, then the fewest pieces, and then the plainest directions. So a mold that locks may have odd, tilted pulls.
- A piece that later ones make useless is dropped. If any of several could go, an added one goes before one of the potter's, and a later one of hers before an earlier one.
- Picking goes on to 8 pieces, and the last choice that fitted `--pieces` is kept. It stops at a pick past that limit which would cost the potter one of her pulls, and doesn't go on with one that frees less.
- If `--pieces` is the number of her pulls, nothing takes the place of one that's left out, even if that leaves no pieces. If it's higher, added pieces may fill the mold up to `--pieces`.
- When a mold is planned again, the first four new plans start afresh. Later ones start from the last plan's pulls, so they may not have the fewest pieces. With `--pulls`, every plan starts from the potter's pulls.
- A spot that several pieces free goes to the first of them, even if a later one would give it more draft. Two opposite pieces share such spots by which way they face, and split a flat face at the model's middle.
- A wall that's exactly parallel to its pull is clear, and barely sloped. Barely sloped walls don't change the verdict.

### The clay
- A rounded corner is a parabola, which reaches to a sharp neighbor or halfway to a rounded one.
- Any level face of a turned cut can be a mouth, including a ring's, one that a later cut uncovers, and one under a skin that the cut's own blend wears through.
- A shape over a cut's mouth is looked for along 4,000 lines. If they all miss it, it stays whole, but later shapes get no fillet where it's over the mouth.
- Shapes are on one axis if the X and Y of their `at` are exactly equal. The first of such a row may be blended with the clay before it. Each still counts as a shape of its own where it overhangs a cut's mouth.
- A profile's ends make a ring only if their heights are exactly equal. Blends also ignore a level face of no thickness between two rings of one profile, or between a ring and its core.

### Openings
- A level opening that's named by the pot's own rim point is open right to the rim. No leftover sliver takes a further piece or locks the mold, at any `--detail`. The owner has settled this.
- The very edge of that rim has no one facing. Where the wall flares by over 45°, a spot on that edge may count as the opening's, or a slanted pull would leave it trapped.
- An opening's limits include what's exactly on them. Its lengths are judged to 1/256,000 of the model's size, and its 45° to a hundredth of a degree. Clay that a blend swells past its radius is outside it, and is molded.

### Input
- A description's lines may end in LF, CR LF, CR, or Unicode's line or paragraph separator.
- A model is refused if it has a length over 100,000 mm, a shape with a radius under 0.01 mm, or a shape that's thinner than a thousandth of the whole. A turned profile is judged by its wall, and not by its width. A thin fin on a thicker shape, or a sliver that a cut leaves, isn't refused.
- A model is refused if the samples find no surface, and for that reason before any opening is refused for having no open sample.
- An entry of `--pulls` is in lower case, with no spaces and no `+`. Its numbers may have leading zeros, as in `030`. Only a number takes a tilt, so `front/20` is refused.

### The report and the picture
- The report lists every undercut that has a sample, largest first, and the picture numbers the first six.
- A covered spot counts both in its opening's "Covered" and in its piece's areas, or its undercut's.
- Each view is scaled to fill its own frame.
- The legend has its "Pouring opening" row only if the model has a `pour`.
