// Spheres, tubes and turned profiles, each as a signed distance: how far a point is from the
// surface, negative inside.
import vectors { vec2, vec3 }
import ./chains { Chain }
import ./geometry { Ball, Bounds, Vec2, Vec3 }
import ./sections { Edge, Section, edges_through }

type Form = sphere(Ball) | tube(Chain) | turned(base: Vec3, outline: Chain, section: Section)

// `thickness` is at least the width of the largest ball that fits inside.
pub type Shape { form: Form, pub readonly bounds: Bounds, thickness: F64 }

pub fn sphere(ball: Ball) -> Shape {
  Shape { form: :sphere(ball), bounds: ball.bounds(), thickness: 2 * ball.radius }
}

// A solid rod with round ends, which runs straight from each ball to the next.
pub fn tube(balls: [Ball]) -> Shape {
  require balls.size >= 2

  var bounds = Bounds.empty(), thickness = 0.0
  for ball in balls {
    bounds = bounds.joined(ball.bounds())
    thickness = max(thickness, 2 * ball.radius)
  }

  Shape { form: :tube(Chain([balls])), bounds, thickness }
}

// A profile of (radius, height) points, spun around the upright line through `base`. Both ends of
// the profile are joined level to that line.
pub fn turned(base: Vec3, profile: [Vec2]) -> Shape {
  require profile.size >= 2

  points = [vec2(0.0, profile[0].y)] + profile + [vec2(0.0, profile[profile.size - 1].y)]
  spun(base, edges_through(points))
}

// The edges have to enclose an area, either by themselves or along with the axis.
pub fn spun(base: Vec3, edges: [Edge]) -> Shape {
  var bounds = Bounds.empty()
  for edge in edges {
    for end in [edge.from, edge.to] {
      rim = Bounds {
        low: base + vec3(-end.x, -end.x, end.y),
        high: base + vec3(end.x, end.x, end.y),
      }

      bounds = bounds.joined(rim)
    }
  }

  section = Section(edges, bounds.low.z - base.z, bounds.sides().z)
  thickness = min(bounds.sides().x, bounds.sides().z)
  Shape { form: :turned(base, section.outline(), section), bounds, thickness }
}

pub fn Shape.distance(self, point: Vec3) -> F64 {
  match @form {
    :sphere(ball) => ball.distance(point)
    :tube(chain) => chain.distance(point)
    :turned(base, outline, section) => {
      offset = point - base
      flat = vec3(offset.xy().length(), offset.z, 0.0)
      if section.encloses(flat.xy()) { -outline.distance(flat) } else { outline.distance(flat) }
    }
  }
}

pub fn Shape.is_thinner_than(self, width: F64) -> Bool {
  if @thickness < width { return true }
  :turned(base, _, section) = @form else return false

  // A wide profile may double back to make only a thin wall, so look for room behind some edge.
  radius = width / 2
  not section.edges.any(edge => [radius, -radius].any(offset => {
    center = edge.beside_middle(offset)
    @distance(base + vec3(center.x, 0.0, center.y)) <= -0.99 * radius
  }))
}

// Where a turned shape's axis stands.
pub fn Shape.axis(self) -> Vec2? {
  if @form is :turned(base, _, _) { base.xy() } else { none }
}

// The edges of a turned shape's profile that aren't level, at their heights in the model.
pub fn Shape.walls(self) -> List<Edge> {
  :turned(base, _, section) = @form else return []
  lift = vec2(0.0, base.z)
  walls = section.edges.filter(edge => not edge.is_level())
  walls.map(wall => Edge { from: wall.from + lift, to: wall.to + lift })
}

// A level disc or ring on a turned shape. `outward` is 1 if it faces up, and -1 if it faces down.
pub data Face { base: Vec3, height: F64, inner_radius: F64, outer_radius: F64, outward: F64 }

pub fn Shape.level_faces(self) -> List<Face> {
  :turned(base, _, section) = @form else return []
  spans = section.level_heights().flat_map(height => section.spans_at(height))
  spans.filter(span => span.is_face()).map(span => Face {
    base,
    height: span.edge.from.y,
    inner_radius: span.edge.from.x,
    outer_radius: span.edge.to.x,
    outward: if span.is_below { 1.0 } else { -1.0 },
  })
}

// No clay and no blend reaches this far.
const far = 1e6

// The shape, with those of its level faces drawn straight out into the distance.
pub fn Shape.drawn_out(self, faces: [Face]) -> Shape {
  :turned(base, _, section) = @form else return self
  var edges = section.edges.filter(edge => not edge.is_level())
  for face in @level_faces() {
    (inner, outer) = (vec2(face.inner_radius, face.height), vec2(face.outer_radius, face.height))
    shift = vec2(0.0, if faces.has(face) { far * face.outward } else { 0.0 })
    edges.append(edges_through([inner, inner + shift, outer + shift, outer]))
  }

  spun(base, edges)
}
