// The flat geometry of a turned shape's profile, in which x is the radius and y is the height.
import vectors { vec2, vec3 }
import ./chains { Chain }
import ./geometry { Ball, Vec2, rounding }

// A straight length of a profile.
pub data Edge { from: Vec2, to: Vec2 }

pub fn edges_through(points: [Vec2]) -> List<Edge> {
  List.filled_by(points.size - 1, at => Edge { from: points[at], to: points[at + 1] })
}

pub fn Edge.is_level(self) -> Bool { @from.y == @to.y }

pub fn Edge.radius_at(self, height: F64) -> F64 {
  @from.mix(@to, (height - @from.y) / (@to.y - @from.y)).x
}

// Whether a level line from the point, heading away from the axis, crosses this edge.
fn Edge.is_outward_of(self, point: Vec2) -> Bool {
  if (@from.y > point.y) == (@to.y > point.y) { return false }
  point.x < @radius_at(point.y)
}

pub fn Edge.beside_middle(self, offset: F64) -> Vec2 {
  @from.mix(@to, 0.5) + (@to - @from).normalize_or_zero().perpendicular() * offset
}

// The height at which two edges that aren't level cross, unless they only touch or never meet.
pub fn Edge.crossing_height(self, other: Edge) -> F64? {
  low = max(min(@from.y, @to.y), min(other.from.y, other.to.y))
  high = min(max(@from.y, @to.y), max(other.from.y, other.to.y))
  if low >= high { return none }
  below = @radius_at(low) - other.radius_at(low)
  above = @radius_at(high) - other.radius_at(high)
  if below * above < 0 { low + (high - low) * below / (below - above) } else { none }
}

// Puts each edge after the one that it meets, as in a profile, since a Chain is quickest that way.
pub fn end_to_end(take edges: List<Edge>) -> List<Edge> {
  var path = List<Edge>()

  // Starting from the axis keeps a profile in one stretch.
  while edges.flat_map(edge => [edge.from, edge.to]).min_by(point => point.x) is some(start) {
    var end = start
    while edges.find_where(edge => edge.end_across_from(end) is not none) is some(at) {
      to = edges.swap_remove(at).end_across_from(end) else panic("it was found by that")
      path.push(Edge { from: end, to })
      end = to
    }
  }

  path
}

fn Edge.end_across_from(self, point: Vec2) -> Vec2? {
  if (@from - point).length() < rounding { return @to }
  if (@to - point).length() < rounding { @from } else { none }
}

const band_count = 64

// A profile's edges, which are also filed under each band of heights that they pass through.
pub type Section {
  pub readonly edges: List<Edge>,
  bottom: F64,
  bands_per_mm: F64,
  bands: List<List<Edge>>,
}

pub fn Section.new(edges: [Edge], bottom: F64, height: F64) -> Section {
  var section = Section {
    edges,
    bottom,
    bands_per_mm: F64(band_count) / height,
    bands: List.filled(band_count, List<Edge>()),
  }

  for edge in edges {
    (from, to) = (section.band_at(edge.from.y), section.band_at(edge.to.y))
    for band in min(from, to)..=max(from, to) { section.bands[band].push(edge) }
  }

  section
}

fn Section.band_at(self, height: F64) -> Int {
  ((height - @bottom) * @bands_per_mm).to_int_clamped(0, band_count - 1)
}

pub fn Section.encloses(self, point: Vec2) -> Bool {
  @bands[@band_at(point.y)].count(edge => edge.is_outward_of(point)) % 2 == 1
}

// The radii at which walls reach that height, from the axis outward.
fn Section.walls_at(self, height: F64) -> List<F64> {
  walls = @edges.filter(edge => {
    not edge.is_level() and min(edge.from.y, edge.to.y) <= height <= max(edge.from.y, edge.to.y)
  })

  walls.map(wall => wall.radius_at(height)).sorted()
}

pub fn Section.level_heights(self) -> List<F64> {
  var heights = @edges.filter(edge => edge.is_level()).map(edge => edge.to.y).sorted()
  heights.dedup()
  heights
}

// A level stretch from the axis or a wall out to the next wall, and where the shape is beside it.
pub data Span { edge: Edge, is_above: Bool, is_below: Bool }

pub fn Span.is_face(self) -> Bool { @is_above != @is_below }

// Level edges may overlap and cancel out, as the two ends of a ring do, or be crossed by a wall. So
// this looks between the walls, to see which sides the shape is on.
pub fn Section.spans_at(self, height: F64) -> List<Span> {
  radii = [0.0] + @walls_at(height)
  edges_through(radii.map(radius => vec2(radius, height))).filter_map(edge => {
    if edge.to.x - edge.from.x < rounding { return none }
    Span {
      edge,
      is_above: @encloses(edge.beside_middle(rounding)),
      is_below: @encloses(edge.beside_middle(-rounding)),
    }
  })
}

// Whether the profile runs along the span with air on both sides, as it does to reach a ring.
fn Section.has_no_thickness(self, span: Span) -> Bool {
  middle = span.edge.beside_middle(0)
  not span.is_above and not span.is_below and @edges.any(edge => {
    edge.is_level()
      and edge.from.y == span.edge.from.y
      and (edge.from.x < middle.x) != (edge.to.x < middle.x)
  })
}

// The edges, without the face of no thickness that joins a ring to the axis. The distance would
// fall to 0 there, and blends would take it for a surface.
fn Section.true_edges(self) -> List<Edge> {
  var edges = copy @edges
  for height in @level_heights() {
    spans = @spans_at(height)
    if not spans.any(span => @has_no_thickness(span)) { continue }
    edges.retain(edge => not edge.is_level() or edge.from.y != height)
    edges.append(spans.filter(span => span.is_face()).map(span => span.edge))
  }

  edges
}

pub fn Section.outline(self) -> Chain {
  var stretches = List<List<Ball>>(), end: Vec2? = none
  for edge in @true_edges() {
    // Where the profile runs along the axis, it makes no surface.
    if edge.from.x == 0 and edge.to.x == 0 { continue }
    if end != edge.from { stretches.push([dot_at(edge.from)]) }
    stretches[stretches.size - 1].push(dot_at(edge.to))
    end = edge.to
  }

  Chain(stretches)
}

fn dot_at(point: Vec2) -> Ball { Ball { center: vec3(point.x, point.y, 0.0), radius: 0 } }
