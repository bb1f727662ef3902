// Picks spots on the reference's clay, and tries paths from them. Like the reference, it must share
// no code with src/.
import random { Rng }
import vectors { vec3 }
import ./reference { Clay, Vec3 }

// The deepest overhang that the README says may be missed.
pub fn allowance(clay: Clay) -> F64 { clay.size() / 1500 }

pub fn random_direction(edit rng: Rng) -> Vec3 {
  vec3(rng.normal(), rng.normal(), rng.normal()).normalize_or_zero()
}

// Whether the path sinks deeper than the allowance. It starts on the surface itself.
pub fn digs_in(clay: Clay, spot: Vec3, direction: Vec3) -> Bool {
  comes_within(clay, -allowance(clay), spot, direction)
}

// Whether the path rises steadily off the surface, and then never comes back near it.
pub fn is_wide_open(clay: Clay, spot: Vec3, direction: Vec3) -> Bool {
  margin = allowance(clay)
  step = margin / 8
  var point = spot, distance = clay.distance(spot)
  while distance < 2 * margin {
    point += direction * step
    before = replace(edit distance, clay.distance(point))
    if distance < before + step / 8 { return false }
  }

  not comes_within(clay, margin, point, direction)
}

fn comes_within(clay: Clay, margin: F64, from: Vec3, direction: Vec3) -> Bool {
  var point = from
  while (point - clay.center()).length() <= clay.radius() {
    room = clay.distance(point) - margin
    if room < 0 { return true }
    point += direction * (room + margin.abs() / 16)
  }

  false
}
