// Spheres, tubes and turned profiles, each as a signed distance: how far a point is from the
// surface, negative inside.
part stacks

import vectors { vec2, vec3 }
import ./chains { Chain }
import ./geometry { Ball, Bounds, Vec2, Vec3, rounding }

// A straight part of a profile, in which x is the radius and y is the height.
type Edge { from: Vec2, to: Vec2 }

fn edges_through(points: [Vec2]) -> List<Edge> {
  List.filled_by(points.size - 1, at => Edge { from: points[at], to: points[at + 1] })
}

fn Edge.is_level(self) -> Bool { @from.y == @to.y }

fn Edge.radius_at(self, height: F64) -> F64 {
  @from.mix(@to, (height - @from.y) / (@to.y - @from.y)).x
}

// Whether a level line from the point, heading away from the axis, crosses this edge.
fn Edge.is_outward_of(self, point: Vec2) -> Bool {
  if (@from.y > point.y) == (@to.y > point.y) { return false }
  point.x < @radius_at(point.y)
}

fn Edge.beside_middle(self, offset: F64) -> Vec2 {
  @from.mix(@to, 0.5) + (@to - @from).normalize_or_zero().perpendicular() * offset
}

const band_count = 64

// A profile's edges, which are also filed under each band of heights that they pass through.
type Section { edges: List<Edge>, bottom: F64, bands_per_mm: F64, bands: List<List<Edge>> }

fn Section.new(edges: [Edge], bottom: F64, height: F64) -> Section {
  var section = Section {
    edges,
    bottom,
    bands_per_mm: F64(band_count) / height,
    bands: List.filled(band_count, List<Edge>()),
  }

  for edge in edges {
    (from, to) = (section.band_at(edge.from.y), section.band_at(edge.to.y))
    for band in min(from, to)..=max(from, to) { section.bands[band].push(edge) }
  }

  section
}

fn Section.band_at(self, height: F64) -> Int {
  ((height - @bottom) * @bands_per_mm).to_int_clamped(0, band_count - 1)
}

fn Section.encloses(self, point: Vec2) -> Bool {
  @bands[@band_at(point.y)].count(edge => edge.is_outward_of(point)) % 2 == 1
}

// The radii at which walls reach that height, from the axis outward.
fn Section.walls_at(self, height: F64) -> List<F64> {
  walls = @edges.filter(edge => {
    not edge.is_level() and min(edge.from.y, edge.to.y) <= height <= max(edge.from.y, edge.to.y)
  })

  walls.map(wall => wall.radius_at(height)).sorted()
}

fn Section.level_heights(self) -> List<F64> {
  var heights = @edges.filter(edge => edge.is_level()).map(edge => edge.to.y).sorted()
  heights.dedup()
  heights
}

// A level stretch from the axis or a wall out to the next wall, and where the shape is beside it.
data Span { edge: Edge, is_above: Bool, is_below: Bool }

fn Span.is_face(self) -> Bool { @is_above != @is_below }

// Level edges may overlap and cancel out, as the two ends of a ring do, or be crossed by a wall. So
// this looks between the walls, to see which sides the shape is on.
fn Section.spans_at(self, height: F64) -> List<Span> {
  radii = [0.0] + @walls_at(height)
  edges_through(radii.map(radius => vec2(radius, height))).filter_map(edge => {
    if edge.to.x - edge.from.x < rounding { return none }
    Span {
      edge,
      is_above: @encloses(edge.beside_middle(rounding)),
      is_below: @encloses(edge.beside_middle(-rounding)),
    }
  })
}

// Whether the profile runs along the span with air on both sides, as it does to reach a ring.
fn Section.has_no_thickness(self, span: Span) -> Bool {
  middle = span.edge.beside_middle(0)
  not span.is_above and not span.is_below and @edges.any(edge => {
    edge.is_level()
      and edge.from.y == span.edge.from.y
      and (edge.from.x < middle.x) != (edge.to.x < middle.x)
  })
}

// The edges, without the face of no thickness that joins a ring to the axis. The distance would
// fall to 0 there, and blends would take it for a surface.
fn Section.true_edges(self) -> List<Edge> {
  var edges = copy @edges
  for height in @level_heights() {
    spans = @spans_at(height)
    if not spans.any(span => @has_no_thickness(span)) { continue }
    edges.retain(edge => not edge.is_level() or edge.from.y != height)
    edges.append(spans.filter(span => span.is_face()).map(span => span.edge))
  }

  edges
}

fn Section.outline(self) -> Chain {
  var stretches = List<List<Ball>>(), end: Vec2? = none
  for edge in @true_edges() {
    // Where the profile runs along the axis, it makes no surface.
    if edge.from.x == 0 and edge.to.x == 0 { continue }
    if end != edge.from { stretches.push([dot_at(edge.from)]) }
    stretches[stretches.size - 1].push(dot_at(edge.to))
    end = edge.to
  }

  Chain(stretches)
}

type Form = sphere(Ball) | tube(Chain) | turned(base: Vec3, outline: Chain, section: Section)

// `thickness` is at least the width of the largest ball that fits inside. Only a stacked shape has
// `parts`.
pub type Shape { form: Form, pub readonly bounds: Bounds, thickness: F64, parts: List<Shape> = [] }

pub fn sphere(ball: Ball) -> Shape {
  Shape { form: :sphere(ball), bounds: ball.bounds(), thickness: 2 * ball.radius }
}

// A solid rod with round ends, which runs straight from each ball to the next.
pub fn tube(balls: [Ball]) -> Shape {
  require balls.size >= 2

  var bounds = Bounds.empty(), thickness = 0.0
  for ball in balls {
    bounds = bounds.joined(ball.bounds())
    thickness = max(thickness, 2 * ball.radius)
  }

  Shape { form: :tube(Chain([balls])), bounds, thickness }
}

// A profile of (radius, height) points, spun around the upright line through `base`. Both ends of
// the profile are joined level to that line.
pub fn turned(base: Vec3, profile: [Vec2]) -> Shape {
  require profile.size >= 2

  points = [vec2(0.0, profile[0].y)] + profile + [vec2(0.0, profile[profile.size - 1].y)]
  spun(base, edges_through(points))
}

fn spun(base: Vec3, edges: [Edge]) -> Shape {
  var bounds = Bounds.empty()
  for edge in edges {
    for end in [edge.from, edge.to] {
      rim = Bounds {
        low: base + vec3(-end.x, -end.x, end.y),
        high: base + vec3(end.x, end.x, end.y),
      }

      bounds = bounds.joined(rim)
    }
  }

  section = Section(edges, bounds.low.z - base.z, bounds.sides().z)
  thickness = min(bounds.sides().x, bounds.sides().z)
  Shape { form: :turned(base, section.outline(), section), bounds, thickness }
}

fn dot_at(point: Vec2) -> Ball { Ball { center: vec3(point.x, point.y, 0.0), radius: 0 } }

pub fn Shape.distance(self, point: Vec3) -> F64 {
  match @form {
    :sphere(ball) => ball.distance(point)
    :tube(chain) => chain.distance(point)
    :turned(base, outline, section) => {
      offset = point - base
      flat = vec3(offset.xy().length(), offset.z, 0.0)
      if section.encloses(flat.xy()) { -outline.distance(flat) } else { outline.distance(flat) }
    }
  }
}

pub fn Shape.is_thinner_than(self, width: F64) -> Bool {
  if @thickness < width { return true }
  :turned(base, _, section) = @form else return false

  // A wide profile may double back to make only a thin wall, so look for room behind some edge.
  radius = width / 2
  not section.bands.any(edges => edges.any(edge => [radius, -radius].any(offset => {
    center = edge.beside_middle(offset)
    @distance(base + vec3(center.x, 0.0, center.y)) <= -0.99 * radius
  })))
}

// A level disc or ring on a turned shape. `outward` is 1 if it faces up, and -1 if it faces down.
pub data Face { base: Vec3, height: F64, inner_radius: F64, outer_radius: F64, outward: F64 }

pub fn Shape.level_faces(self) -> List<Face> {
  :turned(base, _, section) = @form else return []
  spans = section.level_heights().flat_map(height => section.spans_at(height))
  spans.filter(span => span.is_face()).map(span => Face {
    base,
    height: span.edge.from.y,
    inner_radius: span.edge.from.x,
    outer_radius: span.edge.to.x,
    outward: if span.is_below { 1.0 } else { -1.0 },
  })
}

// No clay and no blend reaches this far.
const far = 1e6

// The shape, with those of its level faces drawn straight out into the distance.
pub fn Shape.drawn_out(self, faces: [Face]) -> Shape {
  :turned(base, _, section) = @form else return self
  var edges = section.edges.filter(edge => not edge.is_level())
  for face in @level_faces() {
    (inner, outer) = (vec2(face.inner_radius, face.height), vec2(face.outer_radius, face.height))
    shift = vec2(0.0, if faces.has(face) { far * face.outward } else { 0.0 })
    edges.append(edges_through([inner, inner + shift, outer + shift, outer]))
  }

  spun(base, edges)
}
