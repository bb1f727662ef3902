// Tests of blends near the mouth of a turned recess.
import random
import vectors { vec3 }
import /test/reference { Clay }
import /test/trial
import ./description
import ./fixtures { Blend, Coordinate, is_clay }
import ./samples
import ./solid { Solid }

// By hand, its radius is 5.55 mm level with the rim.
const knob = "blend 6\ntube 0,0,10,6 0,0,26,4"

test "a sunken lid's knob has a fillet on the floor, and no collar at the rim" {
  lid = description.parse("turn 36,0 45,14\ncut turn 28,8 34,14\n{knob}")
  expect is_clay(lid, 7, 8.5)
  expect is_clay(lid, 5.5, 14) and not is_clay(lid, 5.6, 14)
}

test "a handle over the recess stays whole, and the knob is blended into it" {
  arch = "tube -40,0,12,3 -40,0,24,3 40,0,24,3 40,0,12,3"
  lid = description.parse("turn 36,0 45,14\n{arch}\ncut turn 28,8 34,14\n{knob}")
  for x in -40..=40 {
    expect is_clay(lid, F64(x), 21.01) and is_clay(lid, F64(x), 26.99)
  }

  expect is_clay(lid, 5.5, 20.5)
  expect not is_clay(lid, 5.6, 14)
}

test "a skin over a hollow stays whole, and the knob is blended into it" {
  skin = each(0.001, 0.1, 2.0)
  lid = description.parse("turn 36,0 45,14\ncut turn 28,8 34,{14 - skin}\n{knob}")
  for x in 0..=40 { expect is_clay(lid, F64(x), 14 - skin / 2) }
  expect is_clay(lid, 6.5, 14.5)
}

test "a tiny bead over the mouth is still blended with" {
  bead = "turn 36,0 45,14\nsphere 20,0,24,0.1"
  lid = description.parse("{bead}\ncut turn 28,8 34,14\nblend 4\nsphere 23,0,24,2")
  expect is_clay(lid, 20.5, 24)
}

// Each has a level face at a height of 14, for the recess to be sunk into.
table Body | profile: Str {
  plain    | "44,0 50,14"
  rimmed   | "44,0 54,20 50,20 48,14"
  roofed   | "52,0 52,75 0,75 0,70 48,70 48,14"
}

// The ways in which a potter might write a recess.
type Sinking =
  | floor_first
  | rim_first
  | closed_by_hand
  | rounded
  | ring_from_rim
  | ring_from_floor
  | steps_downward
  | steps_upward
  | right_through

type Taper = Int where -4 <= it <= 4
type Halves = Int where 0 <= it <= 3
type WideBlend = Int where 3 <= it <= 10

data Recess {
  body: Body,
  sinking: Sinking,
  taper: Taper,
  overshoot: Halves,
  is_upside_down: Bool,
  shift: Coordinate,
  bridge_gap: Blend?,
  cut_blend: Blend,
  later_blend: WideBlend,
}

// The cuts' profiles, with each mouth running on through the air by `extra`.
fn Recess.cuts(self, extra: F64) -> List<Text> {
  (floor, top) = (30 - @taper, 14 + F64(@overshoot) / 2)
  (rim, inner_rim) = ("30,{top} 30,{top + extra}", "10,{top + extra} 10,{top}")
  (wide, deep) = ("{floor},8 {rim}", "12,4 15,8 15,{8 + extra}")
  match @sinking {
    :floor_first => [wide]
    :rim_first => ["30,{top + extra} 30,{top} {floor},8"]
    :closed_by_hand => ["0,8 {wide} 7,{top + extra} 0,{top + extra}"]
    :rounded => ["0,8 ~{wide}"]
    :ring_from_rim => ["{inner_rim} 12,8 {wide}"]
    :ring_from_floor => ["12,8 {wide} {inner_rim} 12,8"]
    :steps_downward => [wide, deep]
    :steps_upward => [deep, wide]
    :right_through => ["{floor},{-extra} {floor},0 {rim}"]
  }
}

fn Recess.description(self, extra: F64) -> Text {
  var lines: List<Text> = [@turn(@body.profile)]

  // A handle that's there before the cut, and passes low over its mouth.
  if @bridge_gap is some(gap) and extra == 0 { lines.push(@bridge(gap)) }

  lines.push("blend {@cut_blend}")
  for profile in @cuts(extra) { lines.push("cut {@turn(profile)}") }

  // A longer cut would sever the handle, so it has to come afterward.
  if @bridge_gap is some(gap) and extra > 0 { lines.append(["blend 0", @bridge(gap)]) }

  // A knob in the middle, and a lug on the rim.
  lines.push("blend {@later_blend}")
  lines.push("tube {@place(0, 0, 8)},6 {@place(0, 0, 26)},4")
  lines.push("tube {@place(36, 0, 14)},4 {@place(40, 0, 22)},3")
  lines.join("\n")
}

fn Recess.bridge(self, gap: Int) -> Text {
  height = 19 + @cut_blend + gap
  "tube {@place(-50, 9, height)},3 {@place(50, 9, height)},3"
}

fn Recess.upward(self) -> F64 {
  if @is_upside_down { -1.0 } else { 1.0 }
}

fn Recess.place(self, x: Int, y: Int, z: Int) -> Text {
  "{x + @shift},{y - @shift},{F64(z) * @upward() + F64(@shift) / 10}"
}

fn Recess.turn(self, profile: Str) -> Text {
  points = profile.words().map(word => {
    (radius, height) = word.cut(',')
    "{radius},{(height?.to_float() else panic("a point has a height")) * @upward()}"
  })

  "turn at {@place(0, 0, 0)} {points.join(" ")}"
}

// Each one's surface has to lie on the other's, so no clay is gained and none is lost.
fn expect_same_clay(model: Solid, clay: Clay, seed: Int) {
  for sample in samples.spread(model, 30) {
    expect clay.distance(sample.spot.point).abs() < trial.allowance(clay)
  }

  var rng = random.new(seed)
  for spot in trial.random_spots(clay, 300, edit rng) {
    expect model.distance(spot).abs() < trial.allowance(clay)
  }
}

// The reference's blends cling to a cut's end too, so its cuts end far beyond their reach.
test "a recess that ends at the rim is the same as one that runs well past it" (
  recess: Recess,
  seed: Int,
) {
  set_time_limit(120s)
  expect_same_clay(description.parse(recess.description(0)), Clay(recess.description(45)), seed)
}

test "a low handle doesn't close a mouth that's also under a high roof" {
  recess = Recess {
    body: :roofed,
    sinking: :steps_upward,
    taper: 0,
    overshoot: 0,
    is_upside_down: false,
    shift: 0,
    bridge_gap: 0,
    cut_blend: 0,
    later_blend: 3,
  }

  expect_same_clay(description.parse(recess.description(0)), Clay(recess.description(45)), 0)
}

// Each is one ring, written in a different way.
table Ring        | profile: Str {
  from_rim        | "14,14 16,8 28,8 34,14"
  backward        | "34,14 28,8 16,8 14,14"
  from_floor      | "16,8 28,8 34,14 14,14 16,8"
  from_outer_rim  | "34,14 14,14 16,8 28,8 34,14"
  from_outer_wall | "31,11 34,14 14,14 16,8 28,8 31,11"
  from_axis       | "0,14 14,14 16,8 28,8 34,14 0,14"
  along_axis      | "0,0 0,14 14,14 16,8 28,8 34,14"
}

test "a blended ring leaves the knob inside it alone, whether it's cut or added" {
  (action, ring) = (each("cut turn", "turn"), each(Ring.all))
  knobbed = "turn 36,0 45,6\ntube 0,0,4,7 0,0,26,4\nblend 3\n{action}"
  model = description.parse("{knobbed} {ring.profile}")
  clay = Clay("{knobbed} {Ring.from_rim.profile}")

  // By hand, the knob's radius is 7.07 mm at a height of 4, and it loses 0.1376 with each mm.
  for z in 10..=20 {
    radius = 7.066 - 0.1376 * F64(z - 4)
    expect is_clay(model, radius - 0.01, F64(z)) and not is_clay(model, radius + 0.01, F64(z))
  }

  for sample in samples.spread(model, 12) {
    expect clay.distance(sample.spot.point).abs() < trial.allowance(clay)
  }
}

test "a knob that's blended on later doesn't cling to the middle of an added ring" {
  lid = description.parse("turn {each(Ring.all).profile}\n{knob}")
  expect is_clay(lid, 5.5, 14) and not is_clay(lid, 5.6, 14)
}

test "a blend ignores the face between two rings of one profile, or a ring and its core" {
  inner = each("2,14 3,8 4,14", "3,8 4,14")
  bead = "sphere 14,0,14,2\nblend 3"
  model = description.parse("{bead}\n{each("cut turn", "turn")} {inner} 24,14 26,8 28,14")
  expect model.distance(vec3(16.0, 0.0, 14.0)) == 0
}
