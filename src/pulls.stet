// The directions in which a piece of the mold may be pulled.
import vectors { vec3 }
import ./geometry { Vec3 }

// Both are in degrees. A bearing goes around from the front (0) to the right (90).
pub type Bearing = Int where 0 <= it < 360
pub type Tilt = Int where -90 <= it <= 90
pub data Pull { bearing: Bearing, tilt: Tilt }

pub fn Pull.direction(self) -> Vec3 {
  (around, upward) = (F64(@bearing).to_radians(), F64(@tilt).to_radians())
  vec3(around.sin() * upward.cos(), -around.cos() * upward.cos(), upward.sin())
}

pub fn Pull.opposite(self) -> Pull { Pull { bearing: (@bearing + 180) % 360, tilt: -@tilt } }

const straight_up = Pull { bearing: 0, tilt: 90 }
const sides: [Str; 4] = ["front", "right", "back", "left"]

pub fn Pull.describe(self) -> Text {
  vertical = if @tilt > 0 { "up" } else { "down" }
  if @tilt.abs() == 90 { return "straight {vertical}" }
  (side, beyond) = (@bearing / 90, @bearing % 90)
  var text = "to the {sides[side]}"
  if beyond != 0 { text.add(", {beyond}° toward the {sides[(side + 1) % 4]}") }
  if @tilt != 0 { text.add(", {@tilt.abs()}° {vertical}") }
  text
}

// Reads one entry of --pulls, such as "front", "30" or "217/-20".
pub fn parse(entry: Str) -> Pull? {
  if sides.find(entry) is some(side) { return Pull { bearing: 90 * side, tilt: 0 } }
  if entry == "up" { return straight_up }
  if entry == "down" { return straight_up.opposite() }

  (around, slope) = entry.cut('/')
  bearing = try Bearing.of(try around.parse_digits(10))
  upward = slope else "0"
  degrees = try upward.trim_prefix("-").parse_digits(10)
  if degrees > 89 { return none }
  Pull { bearing, tilt: if upward.starts_with("-") { -degrees } else { degrees } }
}

// Each pull is followed by its opposite. The easiest to mark out come first, since they win ties.
pub const candidates: List<Pull> = one_of_each_pair().flat_map(pull => [pull, pull.opposite()])

fn one_of_each_pair() -> List<Pull> {
  var pulls: List<Pull> = [straight_up, Pull { bearing: 0, tilt: 0 }, Pull { bearing: 90, tilt: 0 }]

  // Most molds part on an upright plane, so level pulls are the closest together.
  for bearing in 0..180 by 5 { _ = pulls.push_unique(Pull { bearing, tilt: 0 }) }
  for (tilt, step) in [(15, 15), (30, 15), (45, 15), (60, 30), (75, 45)] {
    for bearing in 0..360 by step { pulls.push(Pull { bearing, tilt }) }
  }

  pulls
}

// The two-piece molds, as positions in `candidates`.
pub fn opposite_pairs() -> List<List<Size>> {
  List.filled_by(candidates.size / 2, pair => [2 * pair, 2 * pair + 1])
}
