// Tests of blended cuts near the seams between turned shapes.
import random
import vectors { vec3 }
import ./description
import ./fixtures { Coordinate, Place, is_clay }

test "a soft recess doesn't hollow out the seam above it" {
  cup = description.parse("turn 30,0 32,8\nturn 32,8 50,80\nblend 5\ncut turn 25,-10 21,4")
  for x in 0..=31 { expect is_clay(cup, F64(x), 8.01) }
}

test "a soft recess gets no groove where it crosses a seam" {
  cup = description.parse("turn 28,0 32,10\nturn 36,9.5 50,80\nblend 5\ncut turn 25,-10 18,16")

  // By hand, the recess's radius is 19.68 mm at this height.
  expect is_clay(cup, 19.7, 9.75) and not is_clay(cup, 19.66, 9.75)
}

test "a cap that's a shape of its own still leaves a soft recess's mouth open" {
  capped = "turn 46,0 55,14\nturn 6,14 6,16 18,16 18,20"
  lid = description.parse(
    "{capped}\nblend 1\ncut turn 14,14 16,4 44,4 48,14\nblend 5\ntube 32,0,4,3 32,0,26,3"
  )
  expect is_clay(lid, 34.99, 14) and not is_clay(lid, 35.01, 14)
}

test "a flush seam may be rounded" {
  bowl = each("0,0 ~30,0 30,30", "0,9 ~15,-9 30,30")
  model = description.parse("turn {bowl}\nturn {bowl} 40,30 36,-15\nblend 4\ncut turn 9,-1 12,31")
  whole = description.parse("turn 36,-15 40,30\nblend 4\ncut turn 9,-1 12,31")
  for x in 0..400 {
    for z in -50..300 {
      point = vec3(F64(x), 0.0, F64(z)) / 10.0
      expect model.distance(point).is_near(whole.distance(point), 0.01)
    }
  }
}

test "a real gap between two shapes stays open" {
  (stacked, sleeved) = (
    "turn 30,0 32,8\nturn 32,8.02 50,80",
    "turn 20,0 20,80\nturn 20.03,0 40,0 40,80 20.03,80 20.03,0",
  )
  cut = "blend 5\ncut sphere 0,0,80,5"
  expect not is_clay(description.parse("{stacked}\n{cut}"), 15, 8.01)
  expect not is_clay(description.parse("{sleeved}\n{cut}"), 20.015, 40)
}

test "a shape that's added sharply isn't blended along with the one below it" {
  model = description.parse(
    "sphere 16,0,6,5\nblend 6\nturn 10,0 10,10\nblend 0\nturn 10,10 20,14 20,30\nblend 2\ncut sphere 0,0,30,5"
  )
  expect is_clay(model, 10.5, 6) and not is_clay(model, 19, 12)
}

type Width = Int where 10 <= it <= 16
type Height = Int where 2 <= it <= 9
type Softness = Int where 1 <= it <= 8

// The ways in which a potter might write one tier of a pot.
type Build = whole | twice | pegged | cored | sleeved | with_next

// There's a ledge where a tier's radius differs from its neighbor's.
data Tier { bottom: Width, top: Width, height: Height, build: Build, lift: Coordinate }

data Pot { tiers: [Tier; 3], is_top_first: Bool, shift: Coordinate }

fn Pot.floor(self, tier: Int) -> Int { @tiers[..tier].sum(below => below.height) }

// The points of the wall, for those tiers.
fn Pot.wall(self, from: Int, to: Int) -> List<(Int, Int)> {
  var points = List<(Int, Int)>()
  for at in from..to {
    points.append([(@tiers[at].bottom, @floor(at)), (@tiers[at].top, @floor(at + 1))])
  }

  points
}

// It's moved up by tenths and its points down, so that flush faces differ by rounding.
fn Pot.turn(self, points: [(Int, Int)], lift: Int) -> Text {
  words = points.map(((radius, height)) => "{radius},{F64(10 * height - lift) / 10}")
  "turn at {@shift},{-@shift},{F64(lift) / 10} {words.join(" ")}"
}

fn Pot.in_one_profile(self) -> Text { @turn(@wall(0, 3), 0) }

fn Pot.in_parts(self) -> Text {
  var lines = List<Text>()
  for at, tier in @tiers {
    (wall, low, high) = (@wall(at, at + 1), @floor(at), @floor(at + 1))
    sleeve = [(4, low)] + wall + [(7, high), (4, low)]
    profiles: List<List<(Int, Int)>> = match tier.build {
      :whole => [wall]
      :twice => [wall, wall.reversed()]
      :pegged => [if at < 2 { wall + [(9, high), (8, high + 1)] } else { wall }]
      :cored => [sleeve, [(4, low), (7, high)]]
      :sleeved => [[(6, low), (8, high)], sleeve]
      :with_next => [@wall(at, min(at + 2, 3))]
    }

    for points in profiles { lines.push(@turn(points, tier.lift)) }
  }

  if @is_top_first { lines.reverse() }
  lines.join("\n")
}

// The lug's recess is on the pot's axis, so that no tier overhangs its mouth. A lug would cling to
// the mouth there, but only in one profile.
type Carving = dimple | bore | recess | recess_and_lug

fn Carving.lines(self, place: Place, shift: Int, blend: Softness) -> Text {
  (across, z) = ("{place.x},{place.y}", place.z + 8)
  "blend {blend}\n" + match self {
    :dimple => "cut sphere {across},{z},4"
    :bore => "cut tube {across},{z},2 30,0,12,3"
    :recess => "cut turn at {across},0 8,-9 6,{z}"
    :recess_and_lug =>
      "cut turn at {shift},{-shift},0 8,-9 6,{z}\nsphere {shift + 9},{-shift},{z},4"
  }
}

test "a pot in parts takes a blended cut as one profile would" (
  pot: Pot,
  carving: Carving,
  place: Place,
  blend: Softness,
  seed: Int,
) {
  cut = carving.lines(place, pot.shift, blend)
  parts = description.parse("{pot.in_parts()}\n{cut}")
  whole = description.parse("{pot.in_one_profile()}\n{cut}")
  var rng = random.new(seed)
  for _ in 0..200 {
    across = vec3(rng.float() - 0.5, rng.float() - 0.5, 0.0) * 40.0
    for z in [30 * rng.float() - 2, F64(pot.floor(1)), F64(pot.floor(2))] {
      point = across + vec3(0.0, 0.0, z)
      expect parts.distance(point).is_near(whole.distance(point), 1e-6)
    }
  }
}
