// Spheres, tubes and turned profiles, each as a signed distance: how far a point is from the
// surface, negative inside.
import vectors { vec2, vec3 }
import ./chains { Chain }
import ./geometry { Ball, Bounds, Vec2, Vec3 }

// A straight part of a profile, in which x is the radius and y is the height.
type Edge { from: Vec2, to: Vec2 }

// Whether a level line from the point, heading away from the axis, crosses this edge.
fn Edge.is_outward_of(self, point: Vec2) -> Bool {
  if (@from.y > point.y) == (@to.y > point.y) { return false }
  point.x < @from.mix(@to, (point.y - @from.y) / (@to.y - @from.y)).x
}

fn Edge.beside_middle(self, offset: F64) -> Vec2 {
  @from.mix(@to, 0.5) + (@to - @from).normalize_or_zero().perpendicular() * offset
}

const band_count = 64

// A profile's edges, filed under each band of heights that they pass through.
type Section { bottom: F64, bands_per_mm: F64, bands: List<List<Edge>> }

fn Section.new(edges: [Edge], bottom: F64, height: F64) -> Section {
  var section = Section {
    bottom,
    bands_per_mm: F64(band_count) / height,
    bands: List.filled(band_count, List<Edge>()),
  }

  for edge in edges {
    (from, to) = (section.band_at(edge.from.y), section.band_at(edge.to.y))
    for band in min(from, to)..=max(from, to) { section.bands[band].push(edge) }
  }

  section
}

fn Section.band_at(self, height: F64) -> Int {
  ((height - @bottom) * @bands_per_mm).to_int_clamped(0, band_count - 1)
}

fn Section.encloses(self, point: Vec2) -> Bool {
  @bands[@band_at(point.y)].count(edge => edge.is_outward_of(point)) % 2 == 1
}

type Form = sphere(Ball) | tube(Chain) | turned(base: Vec3, outline: Chain, section: Section)

// `thickness` is at least the width of the largest ball that fits inside.
pub type Shape { form: Form, pub readonly bounds: Bounds, thickness: F64 }

pub fn sphere(ball: Ball) -> Shape {
  Shape { form: :sphere(ball), bounds: ball.bounds(), thickness: 2 * ball.radius }
}

// A solid rod with round ends, which runs straight from each ball to the next.
pub fn tube(balls: [Ball]) -> Shape {
  require balls.size >= 2

  var bounds = Bounds.empty(), thickness = 0.0
  for ball in balls {
    bounds = bounds.joined(ball.bounds())
    thickness = max(thickness, 2 * ball.radius)
  }

  Shape { form: :tube(Chain([balls])), bounds, thickness }
}

// A profile of (radius, height) points, spun around the upright line through `base`. Both ends of
// the profile are joined level to that line.
pub fn turned(base: Vec3, profile: [Vec2]) -> Shape {
  require profile.size >= 2

  var from = vec2(0.0, profile[0].y)
  var bounds = Bounds.empty(), edges = List<Edge>(), stretches: List<List<Ball>> = [[dot_at(from)]]
  for to in profile + [vec2(0.0, profile[profile.size - 1].y)] {
    rim = Bounds { low: base + vec3(-to.x, -to.x, to.y), high: base + vec3(to.x, to.x, to.y) }
    bounds = bounds.joined(rim)
    edges.push(Edge { from, to })

    // Where the profile runs along the axis, it makes no surface.
    if from.x == 0 and to.x == 0 { stretches.push([]) }
    stretches[stretches.size - 1].push(dot_at(to))
    from = to
  }

  section = Section(edges, bounds.low.z - base.z, bounds.sides().z)
  thickness = min(bounds.sides().x, bounds.sides().z)
  Shape { form: :turned(base, Chain(stretches), section), bounds, thickness }
}

fn dot_at(point: Vec2) -> Ball { Ball { center: vec3(point.x, point.y, 0.0), radius: 0 } }

pub fn Shape.distance(self, point: Vec3) -> F64 {
  match @form {
    :sphere(ball) => ball.distance(point)
    :tube(chain) => chain.distance(point)
    :turned(base, outline, section) => {
      offset = point - base
      flat = vec3(offset.xy().length(), offset.z, 0.0)
      if section.encloses(flat.xy()) { -outline.distance(flat) } else { outline.distance(flat) }
    }
  }
}

pub fn Shape.is_thinner_than(self, width: F64) -> Bool {
  if @thickness < width { return true }
  :turned(base, _, section) = @form else return false

  // A wide profile may double back to make only a thin wall, so look for room behind some edge.
  radius = width / 2
  not section.bands.any(edges => edges.any(edge => [radius, -radius].any(offset => {
    center = edge.beside_middle(offset)
    @distance(base + vec3(center.x, 0.0, center.y)) <= -0.99 * radius
  })))
}
