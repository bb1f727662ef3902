import /test/reference { Clay }
import /test/trial
import ./description
import ./fixtures { Sketch, goblet, hollow_ball, spool }
import ./geometry { Vec3 }

fn planned(model: Solid, max_pieces: Size = 4, preferred: [Pull] = []) -> Mold {
  plan(model, samples.spread(model, 12), max_pieces, preferred)
}

fn Mold.pull_names(self) -> List<Text> { @pieces.map(pull => pull.describe()) }

test "a ball parts at its equator" {
  mold = planned(description.parse("sphere 0,0,0,20"))
  expect mold.pull_names() == ["straight up", "straight down"]
  expect not mold.fates.has(:trapped)
  for at, sample in mold.samples {
    if sample.spot.point.z > 0.01 { expect mold.fates[at] == :piece(0) }
    if sample.spot.point.z < -0.01 { expect mold.fates[at] == :piece(1) }
  }
}

test "a spool parts down the middle, flat faces and all" {
  set_time_limit(120s)
  mold = planned(spool())
  expect mold.pull_names() == ["to the front", "to the back"]
  for at, sample in mold.samples {
    if sample.spot.point.y < -0.01 { expect mold.fates[at] == :piece(0) }
    if sample.spot.point.y > 0.01 { expect mold.fates[at] == :piece(1) }
  }
}

test "a pot with a waist of half a millimeter isn't pulled along its axis" {
  mold = planned(description.parse("turn 20,0 ~19,50 20,100"))
  expect mold.pull_names() == ["to the front", "to the back"]
}

test "a hollow foot needs a third piece" {
  set_time_limit(120s)
  expect planned(goblet()).pull_names() == ["to the front", "to the back", "straight down"]
  expect planned(goblet(), max_pieces: 8).pieces == planned(goblet()).pieces
  expect not planned(goblet()).fates.has(:trapped)
  expect planned(goblet(), max_pieces: 2).fates.has(:trapped)
}

test "the third piece takes only the hollow" {
  mold = planned(goblet())
  for at, sample in mold.samples {
    is_in_hollow = sample.spot.point.z < 6 and sample.spot.point.xy().length() <= 12
    expect (mold.fates[at] == :piece(2)) == is_in_hollow
  }
}

test "a sealed hollow is trapped, and no piece is wasted on it" {
  mold = planned(hollow_ball())
  expect mold.pieces.size == 2
  for at, sample in mold.samples {
    expect (mold.fates[at] == :trapped) == (sample.spot.point.length() < 15)
  }
}

type FewPieces = Int where 1 <= it <= 3

test "fates agree with the reference, for a sketch" (sketch: Sketch, max_pieces: FewPieces) {
  expect_true_fates(sketch, max_pieces, [])
}

test "preferred pulls are judged as strictly, for a sketch" (sketch: Sketch, preferred: [Pull; 3]) {
  expect_true_fates(sketch, 3, preferred)
}

fn expect_true_fates(sketch: Sketch, max_pieces: Size, preferred: [Pull]) {
  (model, clay) = (description.parse(sketch.description()), Clay(sketch.description()))
  lean = clay.lean()
  mold = plan(model, samples.spread(model, 3), max_pieces, preferred)
  for at, sample in mold.samples {
    directions = mold.pieces.map(pull => pull.direction())
    match mold.fates[at] {
      :open => panic("it has no opening")
      :piece(piece) => expect not trial.digs_in(lean, sample.spot.point, directions[piece])
      :trapped => for direction in directions {
        if sample.spot.normal.dot(direction) > 0 {
          expect not trial.is_wide_open(clay, sample.spot.point, direction)
        }
      }
    }
  }
}

// This uses the formula for a line and a sphere, and none of the program's rays.
test "fates agree with exact geometry, for a cluster of balls" (
  others: [fixtures.Place; 3],
  max_pieces: FewPieces,
) {
  centers = others.map(place => place.point())
  model = Solid(centers.map(center => fixtures.add(fixtures.ball(center, 5))))
  mold = plan(model, samples.spread(model, 4), max_pieces)
  slack = 2 * model.tolerance()
  for at, sample in mold.samples {
    gaps =
      mold.pieces.map(pull => closest_approach(sample.spot.point, pull.direction(), centers) - 5)
    match mold.fates[at] {
      :open => panic("it has no opening")
      :piece(piece) => expect gaps[piece] > -slack
      :trapped => expect gaps.all(gap => gap < slack)
    }
  }
}

// How near a ray comes to any of the centers that are ahead of it.
fn closest_approach(from: Vec3, direction: Vec3, centers: [Vec3]) -> F64 {
  var closest = F64.infinity()
  for center in centers {
    ahead = (center - from).dot(direction)
    if ahead > 0 {
      closest = min(closest, (from + direction * ahead - center).length())
    }
  }

  closest
}

test "a rod inside two stacked halves is no undercut" {
  mold = planned(description.parse("turn 20,0 30,40\nturn 30,40 20,80\ntube 0,0,10,8 0,0,70,8"))
  expect mold.pull_names() == ["straight up", "straight down"]
  expect not mold.fates.has(:trapped)
}

test "a hollow that's sealed by a thin skin is trapped" {
  mold = planned(description.parse("turn 30,0 40,100\ncut turn 24,0.005 22,5"))
  ceiling =
    mold.samples.find_where(sample => sample.spot.point.z > 4 and sample.spot.normal.z < -0.9)
  expect ceiling is some(at) and mold.fates[at] == :trapped
}

test "a tumbler with its mouth open drops out of one piece" {
  mold = planned(description.parse("turn 28,0 40,110\npour up 40,110"), each(1, 4))
  expect mold.pull_names() == ["straight down"]
  for at, sample in mold.samples {
    expect mold.fates[at] == if sample.spot.normal.z > 0.9 { :open } else { :piece(0) }
  }
}

test "the mouth is molded where a handle covers it" {
  handle = "tube -42,0,44,4 -42,0,80,4 42,0,80,4 42,0,44,4"
  mold = planned(description.parse("turn 30,0 45,50\n{handle}\npour up 45,50"))
  expect mold.pull_names() == ["to the front", "to the back"]
  for at, sample in mold.samples {
    point = sample.spot.point
    expect (mold.fates[at] == :open) == (point.z.is_near(50, 0.001) and point.y.abs() > 4)
    expect mold.fates[at] != :trapped
  }
}

test "an opening doesn't hide a sealed hollow that lies in it" {
  mold = planned(description.parse("turn 28,0 40,40\ncut turn 20,39 20,39.5\npour up 40,40"))
  expect mold.fates.has(:trapped)
  for at, sample in mold.samples {
    point = sample.spot.point
    expect (mold.fates[at] == :trapped) == (38 < point.z < 39.9 and point.xy().length() < 21)
  }
}

test "an open mouth's clay still blocks other paths" {
  mold = planned(description.parse("turn 20,0 10,20 20,40\npour up 20,40"), max_pieces: 1)
  expect mold.fates.has(:trapped)
}

fn level(bearings: [pulls.Bearing]) -> List<Pull> {
  bearings.map(bearing => Pull { bearing, tilt: 0 })
}

test "preferred pulls needn't be candidates, and opposite ones share what they both free" {
  preferred = level([181, 1])
  mold = planned(spool(), 2, preferred)
  expect mold.pieces == preferred and not mold.fates.has(:trapped)
  for at, sample in mold.samples {
    ahead = sample.spot.point.dot(preferred[0].direction())
    if ahead > 0.01 { expect mold.fates[at] == :piece(0) }
    if ahead < -0.01 { expect mold.fates[at] == :piece(1) }
  }
}

test "pieces are added after the preferred ones, only for what's trapped and if there's room" {
  expect planned(goblet(), 8, level([270, 90])).pull_names()
    == ["to the left", "to the right", "straight down"]
  expect planned(goblet(), 2, level([270, 90])).pieces == level([270, 90])
}

test "nothing takes a useless pull's place, if the preferred pulls fill the limit" {
  mold = planned(goblet(), 3, level([0, 180, 0]))
  expect mold.pieces == level([0, 180]) and mold.fates.has(:trapped)
}

// The first pick is a tilted one, which frees the most. The last makes it useless.
test "added pieces may take a useless pull's place, if the limit is higher" {
  expect planned(goblet(), 3, level([0, 0])).pull_names()
    == ["to the front", "straight down", "to the back"]
}

test "a tumbler keeps its preferred pull, though one piece would do" {
  tumbler = description.parse("turn 28,0 40,110\npour up 40,110")
  expect planned(tumbler, 4, level([0])).pull_names() == ["to the front", "to the back"]
}

test "a bowl that one piece frees isn't locked for the sake of its preferred pulls" {
  bowl = description.parse("turn 20,8 21,0 30,0 60,50\npour up 60,50")
  mold = planned(bowl, each(3, 4, 8), level([0, 180]))
  expect mold.pull_names() == ["straight down"] and not mold.fates.has(:trapped)
}

test "a mold that's built on keeps its pulls, and gets another if there's room" {
  grid = samples.spread(goblet(), 12)
  outside = grid.filter(sample => sample.spot.point.z > 6 or sample.spot.point.xy().length() > 12)
  halves = plan(goblet(), outside, 2, level([270, 90]))
  expect halves.built_on(outside + grid, 8).pull_names()
    == ["to the left", "to the right", "straight down"]

  full = halves.built_on(outside + grid, 2)
  expect full.pieces == halves.pieces and full.fates.has(:trapped)
}
