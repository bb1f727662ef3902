// Spreads samples over the surface, by piercing the model with a grid of lines along each axis.
// That finds sealed hollows and thin walls too.
import parallel
import vectors { vec3 }
import ./geometry { Bounds, Vec3 }
import ./rays { Ray, Spot }
import ./solid { Solid }

// How many lines there are across the model's longest side. Time and memory go by its square.
pub type Detail = Int where 1 <= it <= 500

// `area` is how many square millimeters of the surface it stands for.
pub data Sample { spot: Spot, area: F64 }

pub fn spacing(solid: Solid, detail: Detail) -> F64 { solid.bounds.longest_side() / F64(detail) }

pub fn spread(solid: Solid, detail: Detail) -> List<Sample> {
  gap = spacing(solid, detail)
  pierced = parallel.map(grid_lines(solid.bounds, gap), line => rays.all_spots(solid, line))
  pierced.flat_map(spots => spots.map(spot => {
    // A slanted surface is pierced by all three grids, so each of its samples stands for less.
    facing = spot.normal.abs()
    Sample { spot, area: gap * gap / (facing.x + facing.y + facing.z) }
  }))
}

const axes: [Vec3; 3] = [vec3(1.0, 0.0, 0.0), vec3(0.0, 1.0, 0.0), vec3(0.0, 0.0, 1.0)]

// The grids are turned by this many radians. If their rows were level, a narrow groove could run
// all the way around a pot between two of them.
const grid_twist = 0.5536

// They're also off center, by this share of the gap. Round lengths could otherwise put a line right
// along a seam between flush shapes, where the distance is 0, and it would take the seam for air.
const grid_shift = 0.0001

fn grid_lines(bounds: Bounds, gap: F64) -> List<Ray> {
  radius = bounds.sides().length() / 2 + gap
  count = (radius / gap).ceil().to_int() else panic("the model has a size")
  var lines = List<Ray>()
  for at, direction in axes {
    across = axes[(at + 1) % 3] * grid_twist.cos() + axes[(at + 2) % 3] * grid_twist.sin()
    upward = direction.cross(across)
    start = bounds.center() - direction * radius + (across + upward) * (gap * grid_shift)
    for row in -count..=count {
      for column in -count..=count {
        lines.push(Ray {
          origin: start + (across * F64(column) + upward * F64(row)) * gap,
          direction,
        })
      }
    }
  }

  lines
}
