# Reviews

## 2027-01-08, after `--pulls`

### Bug: with `--pulls`, a bowl locks although one more usual pull frees all of it
A bowl on a foot ring, in bowl.txt:

```
turn 20,8 21,0 30,0 60,50
pour up 60,50
```

    tmp/main bowl.txt bowl.svg --pulls front,back

**The right answer** is "The mold releases", with exit 0. The two halves trap just the 2,292 mm² under the foot, as `--pieces 2` shows. The ticket, and the owner's settled rule in NOTES.md, add pieces "by the most trapped area freed". That's `straight down`, which frees all of it: without `--pulls`, the bowl releases with that piece alone. The open question in NOTES.md only decides whether the halves then stay as A and B. The mold releases either way.

**The program** never adds `straight down`. It exits with 1, paints the foot red, and says nothing on standard error:

```
The mold locks: with 4 pieces, 320 mm² is trapped in 1 undercut.

Piece  Pull                                             Takes  Only it frees  Under 2° draft
A      to the front                                 8,952 mm²        230 mm²         931 mm²
B      to the back                                  8,961 mm²        156 mm²         930 mm²
C      to the back, 45° toward the left, 45° down   1,535 mm²        712 mm²          11 mm²
D      to the left, 60° toward the front, 30° down    437 mm²        437 mm²           3 mm²
```

NOTES.md says that a pull is passed over on purpose if it would make a named one useless, but not that this can turn "releases" into "locks". A potter would take it that her foot ring can't be cast.
- It still locks with `--pieces 8` (271 mm² trapped, and the last piece frees 4 mm²), and with `--pulls front`.
- It locked for 15 of 27 random lists of pulls on this bowl, each with room for another piece.
- A milder case is a footed cup, `turn 22,4 24,0 30,0 40,110` with `pour up 40,110`. With `--pulls front,back`, piece C should pull straight down. It pulls "to the back, 45° toward the left, 75° down".

### For the owner to decide
Each of these is known or looks deliberate, and could hurt a user.
1. **Her own mold may not be the one that's reported.** This is the open question in NOTES.md, and it isn't rare. On that cup, `--pulls front,back,down --pieces 3` gives "releases in 1 piece", so she can't see the seams or the draft of an ordinary three-piece mold. On the bowl, `--pulls 30,150,270` loses all three pulls. Only standard error says so, and the picture doesn't. `--pulls up --pieces 1` on `turn 10,0 60,20` with `pour up 60,20` "locks: with 0 pieces".
2. **A hidden undercut between the samples is called released.** `turn 30,0 40,200`, `cut turn 10,40 12,200` and `cut sphere 10.5,0,60,1` make a 2 mm pit deep in a socket. It releases at the default detail, and locks at `--detail 120`. README.md names this limit, but the report doesn't.
3. **A blend before a flush cut locks a good mold.** `turn 40,0 40,10`, `blend 10`, `tube 0,0,6,5 0,0,60,5`, `blend 0` and `cut turn 28,0 24,4` lock, with 576 mm² trapped. With the cut before the blend, it releases in 2 pieces. README.md warns of this.
4. **The picture replaces any file but the model, even another model.** `tmp/main *.txt`, in a folder with two models, silently turns the second into an SVG.
5. **A second `--pulls` silently replaces the first.** `--pulls front --pulls back` starts from `back` alone.

### Also tried, with nothing wrong
- The ticket's 8 cases, the 16 older ones and README.md's three mug runs. I looked at the bowl's picture.
- Known answers: 100 random models that are symmetric about a tilted plane, pulled both ways from it. 60 straight pits, which release along their axis and lock 1° off it. 100 poured cups and dishes at random details. Beads and back-slopes of 0.05 to 0.1 mm on a 100 mm pot, which lock.
- 150 random lists of pulls on seven pots. None panicked.
- Empty, huge, signed, non-ASCII and out-of-range entries. Models with `nan`, a byte order mark, Latin-1 text, extreme sizes or no clay left.
- A picture that's the model by a symbolic or a hard link, a folder, or in a missing folder. A model from a pipe, and one with `<&` and control characters in its name.
- Time, on four cores: a plate took 6 s, a flat tile 16 s and a vase with 120 studs 62 s. A rod at `--detail 500` with eight named pulls took 7 s.

## 2027-01-08, a second look: seams, planning again and time
No code has changed since the review above, so its bug is still open.

### Bug: a blended cut near a seam hollows out solid clay, and locks a good mold
A cup whose foot and body are two shapes, with a soft-edged recess under the foot, in cup.txt:

```
turn 30,0 32,8
turn 32,8 50,80
pour up 50,80
blend 5
cut turn 25,-10 21,4
```

    tmp/main cup.txt cup.svg

**The right answer** is "The mold releases in 1 piece", pulled straight down. That's what the same clay gets when it's written as one profile, `turn 30,0 32,8 50,80`. The cut ends at a height of 4, and the cup is solid above that. NOTES.md's rule 7 says "A cut removes no more clay than I described".

**The program** finds a sealed void about 46 mm across, at a height of 8, which doesn't touch the recess. It dots that disc red, and exits with 1:

```
The mold locks: with 1 piece, 3,392 mm² is trapped in 1 undercut.
...
Undercut       Area  Near x,y,z
1         3,392 mm²  0,0,8
```

README.md does warn that a blend can cling to a buried face, "as at a seam". But it speaks only of a ledge or a swelling, and not of clay that's removed. It also advises joining shapes with `blend 0`, as these are.
- At `--detail 30`, the cup releases if the cut isn't blended, or if the two shapes overlap by 2 mm.
- A cut that crosses a seam locks too. `turn 28,0 34,50`, `turn 34,50 40,100`, `blend 4` and `cut turn 22,6 33,110` trap 1,090 mm² at `--detail 30`, nearly all of it by the seam. With `turn 28,0 40,100` for the first two lines, it releases in 2 pieces.
- I tried to make this open up a real undercut and call it released, and couldn't.

### For the owner to decide
1. **A mold can lock with pieces to spare, and not say where.** NOTES.md allows this once the mold has been planned again four times. Take this mug, at the default detail:

   ```
   turn 27,3 26,0 32,0 ~49,45 33,90
   tube 31.9,-7.4,41,4 ~62.1,-14.4,45,4 ~62.1,-14.4,15,4 31.9,-7.4,17,4
   ```

   With `--pieces 8`, it takes 116 s to say "locks: with 4 pieces, a spot between the samples is trapped. Try more --detail." Adding those same four pulls, as `--pulls 135/-15,0/15,210/-15,0/-15`, makes it add a fifth and release. No undercut is listed or numbered, and the dividing lines cover all but about a pixel of the red. This verdict came for 1 of 24 random pots at the default detail, and for 7 of 45 at `--detail 20`.
2. **A coiled pot takes many minutes, with no sign of progress.** Around `turn 28,0 28,60`, I wound one tube of radius 3.5 in ten turns of radius 30, with eight `~` points to a turn, up to a height of 60. The "quick look" at `--detail 30` took 11 minutes on four cores, and ended in the verdict of item 1. The same coil as 40 short tubes took 132 s. A spiral of six turns and 25 points took 328 s at the default detail.
3. **One narrow groove is reported as many undercuts.** `turn 30,0 32,40 31.7,40.3 32.1,40.6 35,90` and `pour up 35,90`, with `--pulls down --pieces 1`, has one groove all the way around. The report lists 6 undercuts, or 12 at `--detail 30`. A potter might fill just those places.
4. **A mold with tilted pulls may release only at the detail that it was planned at.** Of 15 random pots that released in 3 to 5 pieces, 3 locked when their pulls were named again at `--detail 200`, each by under 1 mm². One is `turn 22,3 21,0 27,0 ~42,26 40,53`, `pour up 40,53`, `sphere 36.6,9.1,18,6` and `tube 32.2,6.0,27,7 56.8,10.6,42,4`, with `--pieces 6`. The owner has accepted this limit, and this is how often it shows.

### Also tried, with nothing wrong
- 527 poured bowls and dishes at random details, facing up or down, whose mouths were sliced off by a cut or moved by `at`. Each released in 1 piece.
- 45 random pots with handles, spouts, studs and dimples, at `--pieces` 2, 3, 4 and 8. No higher limit gave a release that a lower one should have found. Naming the pulls of a mold that released always released again.
- The teapot's mold, which still releases at `--detail 300`.
- A sunken lid, scaled from 0.01 to 2,000 times and moved 99,000 mm. A shape written twice, a cut that's filled again, a sleeve on a core, flutes, ribs, and ten grooves under a blended handle.
- `--draft` at its limits and on either side of a wall's slope, `--detail` from 1 to 5, and mistyped lines.
- A full disk for the report or the picture, swapped arguments, a file name that isn't UTF-8, four runs saving one picture at once, and one core against four.
- Traced profiles: 100 points took 30 s, and 500 took 80 s. I stopped one of 2,000 points after 280 s.
