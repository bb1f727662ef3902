// The openings that slip is poured through. They add and remove no clay.
import vectors { vec3 }
import ./geometry { Vec3 }
import ./rays { Spot }
import ./samples { Sample }
import ./solid { Solid }

pub type Way = up | down

pub fn Way.direction(self) -> Vec3 {
  vec3(0.0, 0.0, if self == :up { 1.0 } else { -1.0 })
}

// Without the rounding, a slope that's exactly at a limit would be open in speckles.
fn Way.degrees_from(self, normal: Vec3) -> F64 {
  normal.dot(@direction()).clamp(-1, 1).acos().to_degrees().round_to(2)
}

// A level circle that faces up or down. The report knows it by its line in the description.
pub data Opening { line_number: Int, way: Way, center: Vec3, radius: F64 }

const max_height_gap = 2.0
const max_degrees = 45.0

// Whether the spot lies in this opening, be it open or covered.
pub fn Opening.holds(self, solid: Solid, spot: Spot) -> Bool {
  // Without the slack, surface that's exactly at a limit would be left out.
  (offset, slack) = (spot.point - @center, rays.spot_precision(solid))
  if offset.xy().length() > @radius + slack or offset.z.abs() > max_height_gap + slack {
    return false
  }

  degrees = @way.degrees_from(spot.normal)
  if degrees <= max_degrees { return true }

  // On the very edge of a shallow dish, a normal is a mix of the mouth's and the wall's. If it
  // leads behind the wall, the wall's piece may not free it, so it's taken for the mouth's. The
  // flattest dish that's allowed has such normals for 500 times the slack in from its rim.
  is_on_rim = offset.z.abs() <= 4 * slack and offset.xy().length() >= @radius - 500 * slack
  beside_wall = spot.point - @way.direction() * (4 * slack)
  is_on_rim
    and degrees < 90
    and rays.normal_at(solid, beside_wall) is some(wall)
    and wall.dot(spot.normal) < 0
}

// No plaster touches an open spot.
pub fn is_open(solid: Solid, spot: Spot) -> Bool {
  // An opening never hides an undercut, and leaves nothing in it to be molded that isn't covered.
  claim result == any opening in solid.openings {
    opening.holds(solid, spot) and rays.is_clear(solid, spot, opening.way.direction())
  }

  solid.openings.any(opening => {
    opening.holds(solid, spot) and rays.is_clear(solid, spot, opening.way.direction())
  })
}

// A spot counts for the first opening that it lies in.
pub fn counted_for(solid: Solid, spot: Spot) -> Size? {
  solid.openings.find_where(opening => opening.holds(solid, spot))
}

pub fn has_open_sample(solid: Solid, at: Int, samples: [Sample]) -> Bool {
  samples.any(sample => counted_for(solid, sample.spot) == at and is_open(solid, sample.spot))
}
