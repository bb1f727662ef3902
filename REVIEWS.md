# Reviews

## 2027-01-08, after `--pulls`

### Bug: with `--pulls`, a bowl locks although one more usual pull frees all of it
A bowl on a foot ring, in bowl.txt:

```
turn 20,8 21,0 30,0 60,50
pour up 60,50
```

    tmp/main bowl.txt bowl.svg --pulls front,back

**The right answer** is "The mold releases", with exit 0. The two halves trap just the 2,292 mm² under the foot, as `--pieces 2` shows. The ticket, and the owner's settled rule in NOTES.md, add pieces "by the most trapped area freed". That's `straight down`, which frees all of it: without `--pulls`, the bowl releases with that piece alone. The open question in NOTES.md only decides whether the halves then stay as A and B. The mold releases either way.

**The program** never adds `straight down`. It exits with 1, paints the foot red, and says nothing on standard error:

```
The mold locks: with 4 pieces, 320 mm² is trapped in 1 undercut.

Piece  Pull                                             Takes  Only it frees  Under 2° draft
A      to the front                                 8,952 mm²        230 mm²         931 mm²
B      to the back                                  8,961 mm²        156 mm²         930 mm²
C      to the back, 45° toward the left, 45° down   1,535 mm²        712 mm²          11 mm²
D      to the left, 60° toward the front, 30° down    437 mm²        437 mm²           3 mm²
```

NOTES.md says that a pull is passed over on purpose if it would make a named one useless, but not that this can turn "releases" into "locks". A potter would take it that her foot ring can't be cast.
- It still locks with `--pieces 8` (271 mm² trapped, and the last piece frees 4 mm²), and with `--pulls front`.
- It locked for 15 of 27 random lists of pulls on this bowl, each with room for another piece.
- A milder case is a footed cup, `turn 22,4 24,0 30,0 40,110` with `pour up 40,110`. With `--pulls front,back`, piece C should pull straight down. It pulls "to the back, 45° toward the left, 75° down".

### For the owner to decide
Each of these is known or looks deliberate, and could hurt a user.
1. **Her own mold may not be the one that's reported.** This is the open question in NOTES.md, and it isn't rare. On that cup, `--pulls front,back,down --pieces 3` gives "releases in 1 piece", so she can't see the seams or the draft of an ordinary three-piece mold. On the bowl, `--pulls 30,150,270` loses all three pulls. Only standard error says so, and the picture doesn't. `--pulls up --pieces 1` on `turn 10,0 60,20` with `pour up 60,20` "locks: with 0 pieces".
2. **A hidden undercut between the samples is called released.** `turn 30,0 40,200`, `cut turn 10,40 12,200` and `cut sphere 10.5,0,60,1` make a 2 mm pit deep in a socket. It releases at the default detail, and locks at `--detail 120`. README.md names this limit, but the report doesn't.
3. **A blend before a flush cut locks a good mold.** `turn 40,0 40,10`, `blend 10`, `tube 0,0,6,5 0,0,60,5`, `blend 0` and `cut turn 28,0 24,4` lock, with 576 mm² trapped. With the cut before the blend, it releases in 2 pieces. README.md warns of this.
4. **The picture replaces any file but the model, even another model.** `tmp/main *.txt`, in a folder with two models, silently turns the second into an SVG.
5. **A second `--pulls` silently replaces the first.** `--pulls front --pulls back` starts from `back` alone.

### Also tried, with nothing wrong
- The ticket's 8 cases, the 16 older ones and README.md's three mug runs. I looked at the bowl's picture.
- Known answers: 100 random models that are symmetric about a tilted plane, pulled both ways from it. 60 straight pits, which release along their axis and lock 1° off it. 100 poured cups and dishes at random details. Beads and back-slopes of 0.05 to 0.1 mm on a 100 mm pot, which lock.
- 150 random lists of pulls on seven pots. None panicked.
- Empty, huge, signed, non-ASCII and out-of-range entries. Models with `nan`, a byte order mark, Latin-1 text, extreme sizes or no clay left.
- A picture that's the model by a symbolic or a hard link, a folder, or in a missing folder. A model from a pipe, and one with `<&` and control characters in its name.
- Time, on four cores: a plate took 6 s, a flat tile 16 s and a vase with 120 studs 62 s. A rod at `--detail 500` with eight named pulls took 7 s.
