// Spheres, tubes and turned profiles, each as a signed distance: how far a point is from the
// surface, negative inside.
import vectors { vec2, vec3 }
import ./geometry { Bounds, Vec2, Vec3 }

pub data Ball { center: Vec3, radius: F64 }

fn Ball.distance(self, point: Vec3) -> F64 { (point - @center).length() - @radius }
fn Ball.bounds(self) -> Bounds { Bounds.at(@center).grown(@radius) }

// What a ball sweeps as it moves along `axis`, while its radius grows by `taper` per millimeter.
type Link { start: Ball, axis: Vec3, length: F64, taper: F64, lean: F64 }

fn Link.new(start: Ball, end: Ball) -> Link {
  span = end.center - start.center
  length = span.length()
  if length <= (end.radius - start.radius).abs() {
    outer = if start.radius > end.radius { start } else { end }
    return Link { start: outer, axis: vec3(0.0, 0.0, 1.0), length: 0, taper: 0, lean: 0 }
  }

  taper = (end.radius - start.radius) / length
  Link { start, axis: span / length, length, taper, lean: taper.asin().tan() }
}

fn Link.distance(self, point: Vec3) -> F64 {
  offset = point - @start.center
  along = offset.dot(@axis)
  across = (offset - @axis * along).length()

  // On a taper, the nearest ball isn't level with the point, but toward the thick end.
  nearest = (along + across * @lean).clamp(0, @length)
  vec2(along - nearest, across).length() - (@start.radius + @taper * nearest)
}

// A straight part of a profile, in which x is the radius and y is the height.
type Edge { from: Vec2, to: Vec2 }

fn Edge.distance(self, point: Vec2) -> F64 {
  span = @to - @from
  offset = point - @from
  (offset - span * (offset.dot(span) / span.length_squared()).clamp(0, 1)).length()
}

// Whether a level line from the point, heading away from the axis, crosses this edge.
fn Edge.is_outward_of(self, point: Vec2) -> Bool {
  if (@from.y > point.y) == (@to.y > point.y) { return false }
  point.x < @from.mix(@to, (point.y - @from.y) / (@to.y - @from.y)).x
}

type Form = sphere(Ball) | tube(List<Link>) | turned(base: Vec3, edges: List<Edge>)
pub type Shape { form: Form, pub readonly bounds: Bounds }

pub fn sphere(ball: Ball) -> Shape { Shape { form: :sphere(ball), bounds: ball.bounds() } }

// A solid rod with round ends, which runs straight from each ball to the next.
pub fn tube(balls: [Ball]) -> Shape {
  require balls.size >= 2

  var bounds = Bounds.empty()
  for ball in balls { bounds = bounds.joined(ball.bounds()) }
  links = List.filled_by(balls.size - 1, at => Link(balls[at], balls[at + 1]))
  Shape { form: :tube(links), bounds }
}

// A profile of (radius, height) points, spun around the upright line through `base`. Both ends of
// the profile are joined level to that line.
pub fn turned(base: Vec3, profile: [Vec2]) -> Shape {
  require profile.size >= 2

  var bounds = Bounds.empty(), edges = List<Edge>(), from = vec2(0.0, profile[0].y)
  for to in profile + [vec2(0.0, profile[profile.size - 1].y)] {
    rim = Bounds { low: base + vec3(-to.x, -to.x, to.y), high: base + vec3(to.x, to.x, to.y) }
    bounds = bounds.joined(rim)
    is_on_axis = from.x == 0 and to.x == 0
    if (to - from).length_squared() > 0 and not is_on_axis { edges.push(Edge { from, to }) }
    from = to
  }

  Shape { form: :turned(base, edges), bounds }
}

pub fn Shape.distance(self, point: Vec3) -> F64 {
  match @form {
    :sphere(ball) => ball.distance(point)
    :tube(links) => tube_distance(links, point)
    :turned(base, edges) => {
      offset = point - base
      profile_distance(edges, vec2(offset.xy().length(), offset.z))
    }
  }
}

fn tube_distance(links: [Link], point: Vec3) -> F64 {
  var nearest = F64.infinity()
  for link in links { nearest = min(nearest, link.distance(point)) }
  nearest
}

fn profile_distance(edges: [Edge], point: Vec2) -> F64 {
  var nearest = F64.infinity(), is_inside = false
  for edge in edges {
    nearest = min(nearest, edge.distance(point))
    if edge.is_outward_of(point) { is_inside = not is_inside }
  }

  if is_inside { -nearest } else { nearest }
}
