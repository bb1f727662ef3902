type Coordinate = Int where -20 <= it <= 20
type Radius = Int where 1 <= it <= 20
data Place { x: Coordinate, y: Coordinate, z: Coordinate }
data Bead { place: Place, radius: Radius }

fn Place.point(self) -> Vec3 { vec3(F64(@x), F64(@y), F64(@z)) }
fn Bead.ball(self) -> Ball { Ball { center: @place.point(), radius: F64(@radius) } }

test "a sphere's distance is negative inside" {
  shape = sphere(Ball { center: vec3(1.0, 2.0, 3.0), radius: 2 })
  expect shape.distance(vec3(1.0, 2.0, 3.0)) == -2
  expect shape.distance(vec3(4.0, 6.0, 3.0)) == 3
}

test "a tube is all the balls between its ends" (start: Bead, end: Bead, place: Place) {
  (a, b) = (start.ball(), end.ball())
  var nearest = F64.infinity()
  for step in 0..=2000 {
    share = F64(step) / 2000
    radius = a.radius + (b.radius - a.radius) * share
    nearest = min(nearest, (place.point() - a.center.mix(b.center, share)).length() - radius)
  }

  // The balls tried are at most 0.035 apart, so the best of them is only a little too far.
  expect nearest - 0.02 <= tube([a, b]).distance(place.point()) <= nearest + 1e-9
}

test "a turned profile is closed level at both ends" {
  drum = turned(vec3(100.0, 0.0, 5.0), [vec2(10.0, 0.0), vec2(10.0, 30.0)])
  expect drum.distance(vec3(100.0, 0.0, 20.0)) == -10
  expect drum.distance(vec3(100.0, 0.0, 6.0)) == -1
  expect drum.distance(vec3(100.0, 12.0, 20.0)) == 2
  expect drum.distance(vec3(113.0, 0.0, 39.0)) == 5
  expect drum.bounds == Bounds { low: vec3(90.0, -10.0, 5.0), high: vec3(110.0, 10.0, 35.0) }
}

test "a profile may double back to make a foot ring" {
  profile = [vec2(6.0, 3.0), vec2(6.0, 0.0), vec2(10.0, 0.0), vec2(10.0, 30.0)]
  footed = turned(vec3(0.0, 0.0, 0.0), profile)
  expect footed.distance(vec3(0.0, 0.0, 1.0)) == 2
  expect footed.distance(vec3(8.0, 0.0, 1.0)) == -1
  expect footed.distance(vec3(8.0, 0.0, 3.0)) == -2
}

// Each face's height, its two radii and the way that it faces.
fn faces_of(profile: [(F64, F64)]) -> List<(F64, F64, F64, F64)> {
  shape = turned(vec3(0.0, 0.0, 0.0), profile.map(((radius, height)) => vec2(radius, height)))
  shape.level_faces().map(face => (face.height, face.inner_radius, face.outer_radius, face.outward))
}

test "a ring's level faces leave out where its ends cancel, and part where a wall crosses them" {
  expect faces_of([(10, 4), (12, 0), (18, 0), (20, 4)]) == [(0, 12, 18, -1), (4, 10, 20, 1)]
  expect faces_of([(10, 6), (10, 0), (20, 0), (20, 4)])
    == [(0, 10, 20, -1), (4, 0, 10, -1), (4, 10, 20, 1), (6, 0, 10, 1)]
}
