// Picks spots on the reference's clay, and tries paths from them. Like the reference, it must share
// no code with src/.
import random { Rng }
import vectors { vec3 }
import ./reference { Clay, Vec3 }

// The deepest overhang that the README says may be missed.
pub fn allowance(clay: Clay) -> F64 { clay.size() / 1500 }

pub fn random_direction(edit rng: Rng) -> Vec3 {
  vec3(rng.normal(), rng.normal(), rng.normal()).normalize_or_zero()
}

// Whether the path sinks deeper than the allowance. It starts on the surface itself.
pub fn digs_in(clay: Clay, spot: Vec3, direction: Vec3) -> Bool {
  comes_within(clay, -allowance(clay), spot, direction)
}

// Whether the spot lies in a pouring opening, with a path out that way.
pub fn is_open(clay: Clay, spot: Vec3) -> Bool {
  clay.way_out(spot) is some(way) and not digs_in(clay, spot, way)
}

// Whether the path rises steadily off the surface, and then never comes back near it.
pub fn is_wide_open(clay: Clay, spot: Vec3, direction: Vec3) -> Bool {
  margin = allowance(clay)
  step = margin / 8
  var point = spot, distance = clay.distance(spot)
  if distance < -margin / 2 { return false }
  while distance < 2 * margin {
    point += direction * step
    before = replace(edit distance, clay.distance(point))
    if distance < before + step / 8 { return false }
  }

  not comes_within(clay, margin, point, direction)
}

fn comes_within(clay: Clay, margin: F64, from: Vec3, direction: Vec3) -> Bool {
  var point = from
  while (point - clay.center()).length() <= clay.radius() {
    room = clay.distance(point) - margin
    if room < 0 { return true }
    point += direction * (room + margin.abs() / 16)
  }

  false
}

// Where random lines cross the surface, which spreads the spots evenly over it.
pub fn random_spots(clay: Clay, line_count: Int, edit rng: Rng) -> List<Vec3> {
  var spots = List<Vec3>()
  for _ in 0..line_count {
    from = clay.center() + random_direction(edit rng) * clay.radius()
    to = clay.center() + random_direction(edit rng) * clay.radius()
    spots.append(spots_between(clay, from, to))
  }

  spots
}

fn spots_between(clay: Clay, from: Vec3, to: Vec3) -> List<Vec3> {
  direction = (to - from).normalize_or_zero()
  var spots = List<Vec3>(), point = from, distance = clay.distance(from)
  while (to - point).dot(direction) > 0 {
    next = point + direction * (distance.abs() + allowance(clay))
    next_distance = clay.distance(next)
    if distance >= 0 and next_distance < 0 { spots.push(surface(clay, point, next)) }
    if distance < 0 and next_distance >= 0 { spots.push(surface(clay, next, point)) }
    (point, distance) = (next, next_distance)
  }

  spots
}

fn surface(clay: Clay, take outside: Vec3, take inside: Vec3) -> Vec3 {
  while (outside - inside).length() > allowance(clay) / 64 {
    middle = outside.mix(inside, 0.5)
    if clay.distance(middle) < 0 { inside = middle } else { outside = middle }
  }

  outside
}
