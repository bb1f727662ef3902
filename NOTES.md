# Notes

## Open questions
None.

## Rules that must always hold
1. A spot goes to a piece only if its path along that piece's pull is clear, whether the program picked that pull or I named it.
2. Every sample is exactly one of these: open, taken by one piece, or trapped.
3. Every piece frees something that none of the others can, even if I named its pull.
4. No sample is called trapped if one of my pieces frees it, or if I allowed another piece that would.
5. I'm never told that the mold releases when something was found trapped.
6. A blend adds no clay across the open mouth of a turned recess just because the cut ended there.
7. A cut removes no more clay than I described, so a real undercut is never opened up and called released.
8. An opening never hides an undercut: a spot is open only if it lies in an opening that I described, and its path out that way is clear.
9. No piece is proposed, and no mold is said to lock, for the sake of open surface.
10. `--pulls` changes no report or picture unless I give it.
11. Keeping a pull of mine never makes an added piece free less trapped area.
12. An existing ordinary file is never replaced unless its name ends in `.svg`.
13. Whenever the mold locks, the report lists an undercut.

## Other rules
The owner has settled these:
- A blend ignores the face of no thickness that joins a ring to the axis, whether the ring is cut or added.
- A spot lies in a pouring opening if it's within the radius of its axis, is within 2 mm of its height, and faces within 45° of its way. It counts for the first such opening. It's open if its path straight that way is clear, and otherwise it's covered, and is molded like any other.
- A level mouth that's named by its own rim point is open right to the rim. No leftover sliver takes a further piece or locks the mold, at any `--detail`.
- An opening is refused if it faces the other way from an earlier one, or has no open sample of its own.
- Nothing checks whether slip fills or drains every part.
- A `~` on the first or last point of a profile or a tube, cut or not, is refused as bad input.
- Turned shapes on one axis that are added one after another with `blend 0`, flush or overlapping, take later blended cuts just as one profile would. A blended cut may still hollow out clay at another buried face, and README.md says where.
- A blend may swell a join that was already smooth, so it leaves a bead at a seam.
- No finer check follows the plan. "Releases" speaks for the samples and the six views, and the README's limits under "What it can miss" are accepted.
- If the mold locks at a sample, a view may show red between the samples, which isn't listed or planned for.
- The default is at most 4 pieces. So "trapped" means that none of the proposed pieces frees a spot, even if some other pull would.
- A tiny undercut is worth a piece. The potter sees how little it frees, and can fill it in instead.
- Whether the pieces clear each other, in what order they come off, and whether each is one lump of plaster are left to the potter.
- The mold starts from the pulls in `--pulls`, in their order, even if others would do better. If something is still trapped and `--pieces` leaves room, the program adds its usual pulls after them, one at a time, by the most trapped area freed.
- A pull of mine that's left with nothing to do is left out, and standard error says so. Among pulls that free equal area, one that keeps all of mine comes first.
- If `--pieces` is the number of my pulls, the verdict is on my mold alone.

These are the program's own:
- Without `--pulls`, the greedy choice is run from nothing and from each pair of opposite pulls. The least trapped area wins, then the fewest pieces, and then the plainest directions. So a mold that locks may have odd, tilted pulls.
- A piece that later ones make useless is dropped. So picking goes on to 8 pieces, and the last choice that fitted the limit is kept. A pick past the limit never costs me one of my own pulls: picking stops there, and doesn't go on with one that frees less.
- If any of several pieces could be dropped, an added one goes before one of mine, and a later one of mine before an earlier one.
- If `--pieces` is the number of my pulls, nothing takes the place of one that's left out, even if that leaves no pieces. If it's higher, added pieces may fill the mold up to `--pieces`.
- An entry of `--pulls` is in lower case, with no spaces and no `+`. Its numbers may have leading zeros, as in `030`. Only a number takes a tilt, so `front/20` is refused.
- A spot that several pieces free goes to the first of them, even if a later one would give it more draft. Two opposite pieces share such spots by which way they face, and split a flat face at the model's middle.
- A wall that's exactly parallel to its pull is clear, and barely sloped. Barely sloped walls don't change the verdict.
- If every sample is open or freed but a view shows a trapped spot, that spot becomes a sample and the mold is planned again, until it releases or locks at a sample. The first four new plans start afresh, and later ones start from the last plan's pulls, so they may not have the fewest pieces. With `--pulls`, every plan starts from mine.
- The report lists every undercut that has a sample, largest first, and the picture numbers the first six.
- Any level face of a turned cut can be a mouth, including a ring's, and one that a later cut uncovers. So is one under a skin that the cut's own blend wears through.
- Shapes are on one axis if the X and Y of their `at` are exactly equal. The first of such a row may be blended with the clay before it. Each still counts as a shape of its own where it overhangs a mouth.
- A shape over a mouth is looked for along 4,000 lines. If they all miss it, it stays whole, but later shapes get no fillet on its part that's over the mouth.
- An opening's limits include what's exactly on them. Its lengths are judged to 1/256,000 of the model's size, and its 45° to a hundredth of a degree.
- The very edge of a mouth that's named by its rim point has no one facing. Where the wall flares by over 45°, a spot on that edge may count as the mouth's, or a slanted pull would leave it trapped.
- Clay that a blend swells past an opening's radius is outside it, and is molded.
- A covered spot counts both in its opening's "Covered" and in its piece's areas, or its undercut's.
- A model with no surface is refused for that, before any opening is.
- The legend has its "Pouring opening" row only if the model has a `pour`.
- Blends also ignore a level face of no thickness between two rings of one profile, or between a ring and its core. A profile's ends make a ring only if their heights are exactly equal.
- Each view is scaled to fill its own frame.
- A model is refused if it has a length over 100,000 mm, a shape with a radius under 0.01 mm, a shape that's thinner than a thousandth of the whole, or no surface that the samples find. A turned profile is judged by its wall, and not by its width. A thin fin on a thicker shape, or a sliver that a cut leaves, isn't refused.
- A description's lines may end in LF, CR LF, CR, or Unicode's line or paragraph separator.
- A rounded corner is a parabola, which reaches to a sharp neighbor or halfway to a rounded one.
- The picture never replaces the model, even one whose name ends in `.svg`. A file that's made while the mold is being planned is protected like any other.
