// Casts rays through the model, to find spots on its surface and to try pulling plaster off them.
import vectors { vec3 }
import ./geometry { Bounds, Vec3 }
import ./solid { Solid }

// `direction` has a length of 1.
pub data Ray { origin: Vec3, direction: Vec3 }

pub fn Ray.at(self, distance: F64) -> Vec3 { @origin + @direction * distance }

// The distance after which the ray can't be in the box.
fn Ray.exit_from(self, bounds: Bounds) -> F64 {
  var exit = F64.infinity()
  for axis in 0..3 {
    speed = @direction.component(axis)
    if speed == 0 { continue }
    corner = if speed > 0 { bounds.high } else { bounds.low }
    exit = min(exit, (corner - @origin).component(axis) / speed)
  }

  exit
}

// A place on the surface. Its paths start from `launch`, just off the clay, so that plaster can
// slide along a wall that's exactly parallel to its pull.
pub data Spot { point: Vec3, normal: Vec3, launch: Vec3 }

// Two distances along a ray, on opposite sides of the surface.
data Crossing { air: F64, clay: F64 }

fn next_crossing(solid: Solid, ray: Ray, from: F64) -> Crossing? {
  exit = ray.exit_from(solid.bounds)
  tolerance = solid.tolerance()
  thinnest = tolerance / 32  // The most clay that a ray can step over.
  var at = from, distance = solid.distance(ray.at(from))
  starts_in_clay = distance < 0
  while at <= exit {
    // No surface is nearer than this. Overshooting steps over the false one between flush faces.
    reach = at + distance.abs()
    var next = reach + tolerance
    distance = solid.distance(ray.at(next))

    // Ending just clear of the clay may mean that the stride went right through a thin wall.
    if not starts_in_clay and 0 <= distance < tolerance - thinnest {
      next = reach + thinnest
      distance = solid.distance(ray.at(next))
    }

    if starts_in_clay and distance >= 0 { return Crossing { air: next, clay: at } }
    if not starts_in_clay and distance < 0 { return Crossing { air: at, clay: next } }
    at = next
  }

  none
}

// The farthest that a spot's point lies from the surface.
pub fn spot_precision(solid: Solid) -> F64 { solid.tolerance() / 64 }

fn spot_at(solid: Solid, ray: Ray, crossing: Crossing) -> Spot {
  tolerance = solid.tolerance()
  var air = crossing.air, clay = crossing.clay
  while (air - clay).abs() > spot_precision(solid) {
    middle = (air + clay) / 2
    if solid.distance(ray.at(middle)) < 0 { clay = middle } else { air = middle }
  }

  point = ray.at(air)
  toward_air = ray.direction * (air - clay).sign()
  normal = normal_at(solid, point) else toward_air

  // At the bottom of a sharp crease, lifting off one wall would end inside the other.
  lifted = point + normal * tolerance
  Spot { point, normal, launch: if solid.distance(lifted) > 0 { lifted } else { point } }
}

// The way that the surface nearest to a point faces.
pub fn normal_at(solid: Solid, point: Vec3) -> Vec3? {
  gradient(solid, point, spot_precision(solid)).normalize()
}

fn gradient(solid: Solid, point: Vec3, step: F64) -> Vec3 {
  here = solid.distance(point)
  vec3(
    solid.distance(point + vec3(step, 0.0, 0.0)) - here,
    solid.distance(point + vec3(0.0, step, 0.0)) - here,
    solid.distance(point + vec3(0.0, 0.0, step)) - here,
  )
}

pub fn first_spot(solid: Solid, ray: Ray) -> Spot? {
  spot_at(solid, ray, try next_crossing(solid, ray, 0))
}

// Every place where the ray enters or leaves the clay, in order.
pub fn all_spots(solid: Solid, ray: Ray) -> List<Spot> {
  var spots = List<Spot>(), from = 0.0
  while next_crossing(solid, ray, from) is some(crossing) {
    spots.push(spot_at(solid, ray, crossing))
    from = max(crossing.air, crossing.clay)
  }

  spots
}

// Whether plaster at this spot can travel along `pull` forever without meeting clay.
pub fn is_clear(solid: Solid, spot: Spot, pull: Vec3) -> Bool {
  path = Ray { origin: spot.launch, direction: pull }

  // About half of all paths head straight into the clay, and a look ahead saves creeping up to it.
  if solid.distance(path.at(50 * solid.tolerance())) < 0 { return false }
  next_crossing(solid, path, 0) is none
}
