# Will the Mold Release

This program tells a potter whether a plaster mold will come off her model, before she pours any plaster. One hidden overhang, which is called an undercut, can lock a casting inside its mold forever.

You describe the model in a few lines of text. From all over its surface, the program casts rays along 258 directions in which a piece of the mold could be pulled away, and greedily picks a few that free the most. It prints a report on those pieces and on anything that stays trapped, and it draws them in a picture.

Everyday use comes first on this page. After it come the [limits](#limits), and [what's proved and what's only tested](#whats-proved-and-whats-only-tested).

## A first mold

Run these commands in the project's folder. They build the program, save a model of a mug, and plan its mold, which takes about 10 seconds on four cores.

```sh
stet build

cat > tmp/mug.txt << END
# A mug on a foot ring
turn 22,4 24,0 30,0 30,6 ~52,22 ~44,66 ~33,84 41,100
pour up 41,100
blend 5
tube 35,0,78,7 ~66,0,96,5.5 ~88,0,62,5.5 ~66,0,30,5 42,0,26,6
END

tmp/main tmp/mug.txt tmp/mug.svg
```

The `turn` line is the mug's profile, as pairs of a radius and a height in millimeters. The `pour` line says that slip, the liquid clay, is poured in at the rim. The `tube` is the handle, and `blend` smooths it onto the body. The program prints this report:

```
The mold releases in 3 pieces.

Piece  Pull                Takes  Only it frees  Under 2° draft
A      to the front   16,554 mm²      9,381 mm²         843 mm²
B      to the back    16,585 mm²      9,407 mm²         832 mm²
C      straight down   2,155 mm²      2,155 mm²           0 mm²

Opening  Faces       Open  Covered
line 3   up     5,269 mm²    0 mm²
```

**"Releases" only means that the model is out of each piece's way.** It doesn't say that the pieces clear each other, in what order they come off, or that each is one lump of plaster. Check those yourself.

So this mold has two halves, and a third piece for the hollow under the foot. Each row gives the way that a piece is pulled, the area that it takes, and the area that no other piece could free. The last column is how much of its area has little draft, which means that the wall barely slopes away from the pull, so the plaster may drag on it. The second table gives the area that's left open for pouring.

If some of the surface can't be freed by any of the pieces, it's trapped. The report then begins "The mold locks", and ends with a table of the undercuts and where they are.

Open tmp/mug.svg in a web browser to see the picture. It shows the mug from six sides, with piece A in blue, B in yellow and C in green, and with a line where two pieces meet. Barely sloped walls are hatched, and the pouring opening has dark ripples. In a mold that locks, what's trapped is red, and shows through as red dots where it's out of sight.

There are more models to try. models/mug.txt is this mug without its `pour`, models/teapot.txt needs four pieces, and models/hen.txt locks. Each takes 5 to 25 seconds on four cores. Large flat faces and narrow gaps are slower, and `--detail 30` gives a quick look.

## Describing a model

A model is the solid form that plaster is poured around, so a mug has no inside. Lengths are in millimeters, with x to the right, y to the back and z up.

```
# A jug with a thumb rest
turn 30,0 ~55,40 ~20,80 28,100
blend 5
tube 24,0,85,6 ~70,0,95,5 ~75,0,45,5 38,0,30,6
cut sphere 48,0,97,6
```

| Line | Meaning |
|-|-|
| `sphere X,Y,Z,RADIUS` | A ball |
| `tube X,Y,Z,RADIUS X,Y,Z,RADIUS ...` | A solid rod through those points, with round ends |
| `turn RADIUS,HEIGHT RADIUS,HEIGHT ...` | A profile spun around the z axis, with both its ends joined level to the axis. `turn at X,Y,Z ...` moves it |
| `cut` before a shape | Removes it from the clay of the lines above |
| `blend WIDTH` | Smooths the joins of the shapes below, over about that width. It starts at 0 |
| `pour up RADIUS,HEIGHT` or `pour down RADIUS,HEIGHT` | A pouring opening: a level circle around the z axis, facing that way. `pour up at X,Y,Z ...` moves it |

A `~` before a point of a tube or a profile rounds that corner. It's refused on the first or last point, since an end has no corner. To round a base, start on the axis, as in `turn 0,0 ~30,0 30,50`. `#` starts a comment.

If a mold locks where you see no overhang, look under [Limits](#limits), since a seam or a blend may be the cause.

## Pouring openings

Nearly every pot needs a `pour`, since without one its mouth is planned as plaster. Name the opening by the pot's own rim point, and a tumbler drops out of a one-piece mold:

```sh
cat > tmp/tumbler.txt << END
turn 28,0 40,110
pour up 40,110
END

tmp/main tmp/tumbler.txt tmp/tumbler.svg
```

```
The mold releases in 1 piece.

Piece  Pull                Takes  Only it frees  Under 2° draft
A      straight down  26,103 mm²     26,103 mm²           0 mm²

Opening  Faces       Open  Covered
line 2   up     5,031 mm²    0 mm²
```

A spot lies in an opening if it's within RADIUS of its axis, is within 2 mm of its height, and faces within 45° of its way. It counts for the first such opening. It's **open** if its path straight that way is clear, and then no plaster touches it, though its clay still blocks other paths. Otherwise it's **covered**, as under a basket's handle, and is molded like any other spot.

An opening adds and removes no clay. So to pour a round form, turn a flat-topped stub onto it, and name the stub's rim. Start the stub inside the form, and end it more than any blend's width outside, so that its top stays level:

```
sphere 0,0,0,30
turn 10,25 12,42
pour up 12,42
```

A model may have several openings, on any lines.

## Options

The command is `tmp/main MODEL PICTURE`, with any of these options. A sample is one of the spots that the program spreads over the surface, and plans the mold on.

| Option | Default | Meaning |
|-|-|-|
| `--pieces N` | 4 | The most pieces that the mold may have, up to 8 |
| `--pulls LIST` | none | Start the mold from these pulls of your own, as in `front,back,down` |
| `--draft N` | 2 | Hatch walls that slope from their pull by fewer degrees than this |
| `--detail N` | 80 | Samples across the model's longest side, up to 500. Time goes by its square, and 500 can take about 1 GB |

The program exits with 0 if the mold releases, 1 if it locks, 2 for bad input, and 3 if it can't write its output. An option that's given twice is bad input, so list all your pulls in one `--pulls`.

## Checking a mold of your own

List your pulls in `--pulls`, and set `--pieces` to their number. The verdict is then on your mold alone. The mug from the first example locks in a mold of just two halves, because of the hollow under its foot:

```sh
tmp/main tmp/mug.txt tmp/mug.svg --pulls front,back --pieces 2
```

```
The mold locks: with 2 pieces, 2,155 mm² is trapped in 1 undercut.

Piece  Pull               Takes  Only it frees  Under 2° draft
A      to the front  16,554 mm²     15,585 mm²         843 mm²
B      to the back   16,585 mm²     15,608 mm²         832 mm²

Opening  Faces       Open  Covered
line 3   up     5,269 mm²    0 mm²

Undercut       Area  Near x,y,z
1         2,155 mm²  0,0,4
```

Each entry of the list takes one of these forms:

| Entry | Meaning |
|-|-|
| `front`, `right`, `back`, `left`, `up` or `down` | Straight that way |
| `BEARING`, as in `30,150,270` | A level pull, in whole degrees from 0 to 359. 0 is the front, 90 the right, 180 the back and 270 the left |
| `BEARING/TILT`, as in `37/20,217/-20` | That bearing, tilted by whole degrees from -89 to 89. Negative is down |

Your pulls are pieces A, B and so on, in your order, even if others would do better. If something is still trapped and `--pieces` leaves room, the program adds pieces after yours, one at a time, by the most trapped area freed. So without `--pieces 2`, the mug gets a piece C that pulls straight down. An empty, malformed or out-of-range entry is refused, and so are more entries than `--pieces`.

**Every piece still has to free something that the others can't.** A pull of yours that doesn't, such as a repeated one, is left out. A line on standard error says so, and the later pieces move up a letter. An added piece is always the one that frees the most, even if it leaves pulls of yours with nothing to do. Among pulls that free equal area, one that keeps all of yours comes first.

## Limits

### What it can miss
A mold is planned on its samples. If a view then shows a trapped spot between them, and no sample is trapped, it becomes a sample too, and the mold is planned again. So it gets a further piece, or is listed as an undercut. A mold that locks at a sample may show other red that isn't listed. No finer check follows the samples and the six views.

The program can miss any of these:
- An overhang of up to about 1/1,500 of the model's size, which is 0.07 mm on a 100 mm pot. Clay that a cut only just removes may still count toward that size. Curves are followed to within 1/4,000 of their own shape's size, so a `~` on a shape or a cut that's far larger than the model is coarser.
- A fin or a sliver of any width, if it's thinner than 1/100,000 of the model's size.
- A crack that's narrower than 1/4,000 of the model's size.
- An undercut that lies between the samples, if no view shows it. The views are framed on the samples, so a tiny part that has none may be left out of them too.
- A better choice of pulls than the greedy one.

### Pouring
**Nothing checks whether slip fills or drains every part.** Look yourself for places where air would be caught, or slip would pool.

An opening is refused if it faces the other way from an earlier one, since the slip would run out, or if it has no open sample of its own. In the second case, check its height, or try more `--detail`.

### Shapes that meet along a curve
Two shapes that meet flush along a `~` curve can falsely lock. This bowl and the shell around it do:

```
turn 0,0 ~30,0 30,30
turn 0,0 ~30,0 30,30 40,30 36,-5 0,-5
```

Overlapping them by 0.1 mm avoids it. Here, you could write the first line as `turn 0,-0.1 ~30.1,-0.1 30.1,30`.

### Blends near cuts and seams
A turned cut may end at the rim. Where its level end opens onto the air, flush with the clay or beyond it, later blends treat that mouth as open. The cut still removes only what you described, so a handle that arches over it stays whole, and a hollow that stops short of the surface stays sealed.

A blend can still cling to other faces that were cut away or buried, and leave a ledge or a swelling that locks the mold. That can happen in these places:
- Where a cut sphere or tube, or a turned cut's sloped or rounded side, runs just outside the clay. Let that cut run past by twice the blend's width.
- Where the very shape that a recess is sunk in also covers part of its mouth, or overhangs it within twice the blend's width. Describe the overhang as a shape of its own.
- Where a face is buried within the blend's width of the surface, as at a seam.
- Where the blend comes *before* the cut. It may swell the face, and a cut that ends at the old face leaves that swelling behind. Put the cut first, or let it run past.

A profile whose ends are at the same height is a ring, as in `turn 14,14 16,8 28,8 34,14`. Blends ignore the face of no thickness that joins it to the axis, whether the ring is cut or added.

A blend adds clay at a seam, even one that was already smooth, and whether the shapes meet flush or overlap. So `turn 20,0 32,48`, `blend 8`, `turn 30,40 40,80` has a bead around it, and needs side pulls. For a smooth wall, join the shapes with `blend 0`, or write them as a single profile.

### Blended cuts near seams
Turned shapes on one axis that are added one after another with `blend 0`, flush or overlapping, take later blended cuts just as one profile would. **At any other buried face, a blended cut can still hollow out clay,** and leave a groove or a sealed void that locks the mold. That happens where two shapes meet flush or barely overlap, in the cut or within the blend's width of it, if:
- One is a sphere or a tube, or they're turned on different axes.
- Another shape or a cut comes between their lines, as when a cut is filled in again.
- They're joined by a blend, and the cut's blend is wider.

To avoid it, make those shapes overlap by the width of the cut's blend, keep the cut farther than that from their seam, or cut with `blend 0`. If they're turned on one axis, you can also put their lines next to each other, under `blend 0`.

### Which files the picture replaces
The picture may be a new file of any name, or `/dev/null`. It replaces an ordinary file only if that file's name ends in `.svg`, in any case of letters, and it isn't the model. Any other is refused as bad input, and left as it was. For a symbolic link, the name that counts is that of the file that it leads to.

## What's proved, and what's only tested

Something that's proved has been checked by Stet's prover for every input. Something that's only tested has been tried on examples and on generated models. In short, it's proved that a sample goes only to a piece that frees it, that every piece is needed, and that the verdict agrees with the rays that were cast. That the clay matches your description, that the rays are cast correctly and that the picture is drawn correctly are only tested.

### Proved
Here "clear" and "frees" mean that the ray caster says so, and a spot "lies in an opening" if the program's test of its place and facing says so. The proofs don't show that a run finishes, or that it never panics.

**Nothing is proved about how well the pulls are picked.** A mold that uses all of `--pieces` may lock, though other pulls would release it, even with fewer pieces.

These hold for every mold:
- A sample goes to a piece only if its path along that piece's pull is clear, whether the pull is yours or the program's.
- Every sample is exactly one of these: open, taken by one piece, or trapped. It's trapped only if no piece has a clear path from it.
- A sample is open just if it lies in one of the model's openings, and its path out that way is clear.
- Every piece frees a sample that isn't open, and that no other piece can free.

These hold for every run that gives a verdict:
- The mold is of the model that was parsed from MODEL. It has at least one sample, and planning again never loses one. Each opening has an open sample of its own, among those that were first spread at that `--detail`.
- It has no more pieces than `--pieces`. If it has fewer, none of the directions that the program tries by itself frees a trapped sample. The exception is when `--pieces` is the number of your own pulls, since it then tries no others.
- None of the pulls that were read from `--pulls` frees a trapped sample, even one that was left out.
- If `--pieces` is the number of those pulls, the mold has no other pull. If each of them is also needed, they're exactly its pieces, in your order. A pull is needed if it alone frees some sample that isn't open. In all other cases, which of your pulls stay, and that they come first, is only tested.
- It has a view from each of the six viewpoints, over 60 pixels wide. Each spot that a pixel's ray meets is open by the same rule as a sample, or else goes to a piece of that mold which frees it, or is trapped if none does.
- The program's findings, from which the tables and the legend are written, list that mold's pulls and openings in order. They have an undercut exactly when a sample is trapped.
- If every sample and every spot in those views is open or is freed by some piece, the report begins "The mold releases" and the exit code is 0. Otherwise it begins "The mold locks" and the code is 1.
- Whenever the mold locks, a sample is trapped, and the report ends with the table of undercuts, of which there's at least one.
- The printed report and the file saved as PICTURE are both made from that mold, those views and those findings.

These hold for every run:
- No file is saved unless the system has said that it isn't MODEL, and nothing but a save changes a file.
- No file is saved unless the system's last word was that no ordinary file is there, or that its real name ends in `.svg`. That it's asked again just before the save is only tested.

### Only tested
test/reference.stet is a slow, plain model of the clay, with exact curves. It shares no code with the program. It can't tell which mouths are open, so where a shape is blended on above, below or in a turned cut, it only gives the least and the most clay that there may be.

| Job | Tested against |
|-|-|
| Reading a description into clay | The reference, on generated spheres, tubes, profiles, cuts and blends |
| That a blend adds no clay across a cut's open mouth, and that the cut removes nothing more | The reference, given cuts that run well past the mouth, on generated recesses. Also a lid that was worked out by hand, and six whole reports |
| That a blend ignores the face that joins a ring to the axis | The reference, on one ring written in seven ways, cut and added, and on generated recesses |
| That turned shapes on one axis take a blended cut as one profile would | The same generated pots in one profile, the reference on generated profiles that cross, and three whole reports |
| Reading `pour` lines, and which spots lie in an opening | The reference, on generated models, examples at each limit, and six whole reports |
| That an opening leaves no sliver at its rim | Rays aimed at the very edge of generated cups and dishes, and a tumbler at ten details |
| The model's size, which sets how fine the checks are | The reference, and balls and domes of known sizes |
| The ray caster, and whole plans | The reference, exact geometry for spheres, and for rays a walk in tiny steps and walls down to 0.001 mm |
| That without `--pulls` the picks are greedy, and a higher limit finds nothing better that fits a lower one | The textbook greedy, and each other, on generated tables of rays |
| That planning again comes to an end | A dimpled ball, and a mug that takes five new plans |
| Reading `--pulls` | Every bearing and tilt, in range and just outside it, and malformed entries |
| That your pulls come first, what's added after them, and which are left out | Examples, eleven whole reports, and the textbook greedy on generated tables of rays |
| That a mold which "releases" really does | The reference, by following the report's words from thousands of random spots on each of twelve molds, four of them with an opening and three with named pulls |
| A pull's words | The direction that they lead to, for every pull |
| Aiming the views, and drawing them | A bead with a pit and a bubble, whose SVG is read back to see where its colors, hatching, dividing line, red, dots, numbers and compass needles lie, and a jar for its opening |
| Spreading the samples, the areas (which are estimates), the draft, and grouping undercuts | Shapes that were worked out by hand, and two whole reports |
| The options, the refusals, the legend and the rest of the report | Examples, including the three reports on this page |

To check all this, run `stet prove --thorough` and then `stet test --thorough --scripts`. Those don't run slow/largest.sh, which tries the most detail and pieces, or slow/specks.sh, which plans a mug five more times at the default detail. Run those two in an empty folder, with `PROGRAM` set to the built program.
