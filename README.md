# Will the Mold Release

Plans a plaster mold for a pottery model. It casts rays from all over the surface along 258 pulling directions, and greedily picks a few that free the most. It prints a report, and draws six views in one SVG file: a color for each piece, lines where pieces meet, hatching on barely sloped walls, and red on what's trapped. Trapped areas that are out of sight show through as red dots.

    stet build
    tmp/main models/mug.txt tmp/mug.svg

```
The mold releases in 3 pieces.

Piece  Pull                Takes  Only it frees  Under 2° draft
A      to the front   19,184 mm²      9,364 mm²       3,466 mm²
B      to the back    19,187 mm²      9,351 mm²       3,464 mm²
C      straight down   2,164 mm²      2,164 mm²           0 mm²
```

models/teapot.txt needs four pieces, and models/hen.txt locks. Each takes 5 to 15 seconds on four cores. Large flat faces are slower, and `--detail 30` gives a quick look.

| Option | Default | Meaning |
|-|-|-|
| `--pieces N` | 4 | The most pieces that the mold may have, up to 8 |
| `--draft N` | 2 | Hatch walls that slope from their pull by fewer degrees than this |
| `--detail N` | 80 | Samples across the model's longest side, up to 500. Time goes by its square, and 500 can take about 1 GB |

It exits with 0 if the mold releases, 1 if it locks, 2 for bad input, and 3 if it can't write its output.

## Describing a model

A model is the solid form that plaster is poured around, so a mug has no inside. Lengths are in millimeters, with x to the right, y to the back and z up.

```
# A jug with a thumb rest
turn 30,0 ~55,40 ~20,80 28,100
blend 5
tube 24,0,85,6 ~70,0,95,5 ~75,0,45,5 38,0,30,6
cut sphere 48,0,97,6
```

| Line | Meaning |
|-|-|
| `sphere X,Y,Z,RADIUS` | A ball |
| `tube X,Y,Z,RADIUS X,Y,Z,RADIUS ...` | A solid rod through those points, with round ends |
| `turn RADIUS,HEIGHT RADIUS,HEIGHT ...` | A profile spun around the z axis, with both its ends joined level to the axis. `turn at X,Y,Z ...` moves it |
| `cut` before a shape | Removes it from the clay of the lines above |
| `blend WIDTH` | Smooths the joins of the shapes below, over about that width. It starts at 0 |

A `~` before a point of a tube or a profile rounds that corner. `#` starts a comment.

## What's proved, and what's only tested

These are proved of every plan, where "clear" means that the ray caster says so:
- A sample goes to a piece only if its path along that piece's pull is clear.
- Every sample has exactly one piece or is trapped, and it's trapped only if no piece has a clear path from it.
- Every piece frees a sample that no other piece can.
- A plan has no more pieces than its limit. If it has fewer, none of the 258 pulls frees any trapped sample.
- The verdict is "releases" only if each sample is freed by some piece, and no pixel of a view is trapped.

The ray caster is only tested, against a walk in tiny steps and against exact geometry for spheres. It may miss an overhang of about 1/4,000 of the model's size, which is 0.025 mm on a 100 mm pot. Reading the model and the options, spreading the samples, the areas (which are estimates), the draft, the report, the exit code and the drawing are also only tested. An undercut is missed if it lies between the samples and no view shows it. The greedy choice needn't be the best possible one.
