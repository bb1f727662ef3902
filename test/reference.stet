// A slow, plain model of the clay, for tests to judge the program by. It reads the description
// itself and keeps its curves exact. It must share no code with src/, or one slip would be in both.
import vectors { vec2, vec3, vec4 }

type Vec2 = vectors.Vec2<F64>
pub type Vec3 = vectors.Vec3<F64>

// A tube's x, y, z and radius, or a profile's radius and height and two zeros.
type Point = vectors.Vec4<F64>

// A parabola that cuts inside `corner`.
data Arc { from: Point, corner: Point, to: Point }

fn straight(from: Point, to: Point) -> Arc { Arc { from, corner: from.mix(to, 0.5), to } }

fn Arc.at(self, t: F64) -> Point {
  @from * ((1 - t) * (1 - t)) + @corner * (2 * t * (1 - t)) + @to * (t * t)
}

// Splits the arc at its tip, so that a search can't mistake one arm of a hairpin for the other.
fn Arc.arms(self) -> List<Arc> {
  bend = (@from - @corner * 2.0 + @to).xyz()
  t = (@from - @corner).xyz().dot(bend) / bend.dot(bend)
  if not (0 < t < 1) { return [self] }
  [
    Arc { from: @from, corner: @from.mix(@corner, t), to: @at(t) },
    Arc { from: @at(t), corner: @corner.mix(@to, t), to: @to },
  ]
}

fn Arc.ball_distance(self, t: F64, point: Vec3) -> F64 {
  ball = @at(t.clamp(0, 1))
  (point - ball.xyz()).length() - ball.w
}

// Tries evenly spaced balls along the arc, and searches around each that beats its neighbors.
fn Arc.distance(self, point: Vec3) -> F64 {
  var nearest = F64.infinity(), before = F64.infinity(), here = @ball_distance(0, point)
  for at in 0..=16 {
    after = @ball_distance(F64(at + 1) / 16, point)
    if before > here and here <= after {
      nearest = min(nearest, @distance_around(F64(at) / 16, point))
    }

    (before, here) = (here, after)
  }

  nearest
}

fn Arc.distance_around(self, start: F64, point: Vec3) -> F64 {
  var best = start, nearest = @ball_distance(start, point), reach = 1.0 / 32
  for _ in 0..14 {
    for t in [best - reach, best + reach] {
      distance = @ball_distance(t, point)
      if distance < nearest { (best, nearest) = (t, distance) }
    }

    reach /= 2
  }

  nearest
}

// How often the arc crosses a line that heads outward from the point. The line has an odd slope, so
// that it doesn't pass through a corner.
fn Arc.crossings(self, point: Vec2) -> Int {
  heading = vec2(1.0.cos(), 1.0.sin())
  a = heading.cross((@from - @corner * 2.0 + @to).xy())
  b = heading.cross((@corner - @from).xy())
  c = heading.cross(@from.xy() - point)
  if b * b <= a * c { return 0 }

  // This form of the quadratic formula also works for a straight arc, where a is 0.
  q = -b - (b * b - a * c).sqrt() * if b < 0 { -1.0 } else { 1.0 }
  [q / a, c / q].count(t => 0 <= t < 1 and @at(t).x > point.x)
}

// The stretch of the arc between two values of t.
fn Arc.between(self, start: F64, end: F64) -> Arc {
  corner = @from.mix(@corner, start).mix(@corner.mix(@to, start), end)
  Arc { from: @at(start), corner, to: @at(end) }
}

// The stretches where a test of t holds. It looks in small steps, and closes in on each change.
fn Arc.stretches(self, holds: fn(F64) -> Bool) -> List<Arc> {
  var ends = List<F64>(), before = 0.0
  for step in 0..500 {
    here = (F64(step) + 0.5.sqrt()) / 500  // A round number could land on another arc.
    is_in_stretch = ends.size % 2 == 1
    if holds(here) != is_in_stretch {
      var after = here
      for _ in 0..20 {
        middle = (before + after) / 2
        if holds(middle) == is_in_stretch { before = middle } else { after = middle }
      }

      ends.push(after)
    }

    before = here
  }

  ends.push(1)
  List.filled_by(ends.size / 2, at => @between(ends[2 * at], ends[2 * at + 1]))
}

// A profile has a `base`. A sphere is a tube that goes nowhere. A part that stands for a stack of
// profiles has their arcs in `stack`, and only what's on the outside of them all in `arcs`.
data Part { is_cut: Bool, blend: F64, base: Vec3?, arcs: List<Arc>, stack: List<List<Arc>> = [] }

fn encloses(profile: [Arc], flat: Vec2) -> Bool { profile.sum(arc => arc.crossings(flat)) % 2 == 1 }

fn Part.distance(self, point: Vec3) -> F64 {
  base = @base else return @distance_to_arcs(point)
  flat = vec2((point - base).xy().length(), point.z - base.z)
  distance = @distance_to_arcs(Vec3.of(flat, 0.0))
  is_inside = if @stack.is_empty() {
    encloses(@arcs, flat)
  } else {
    @stack.any(profile => encloses(profile, flat))
  }

  if is_inside { -distance } else { distance }
}

// Profiles on one axis, as if they were one.
fn stack_of(parts: [Part]) -> Part {
  stack = parts.map(part => {
    lift = vec4(0.0, part.base?.z else panic("it's a profile"), 0.0, 0.0)
    part.arcs
      .filter(arc => arc.from != arc.to)
      .map(arc => Arc { from: arc.from + lift, corner: arc.corner + lift, to: arc.to + lift })
  })

  arcs = stack.flat_map(profile => profile.flat_map(arc => arc.stretches(t => {
    side = (arc.at(t + 1e-4) - arc.at(t - 1e-4)).xy().normalize_or_zero().perpendicular() * 1e-7
    [side, -side].count(offset => stack.any(other => encloses(other, arc.at(t).xy() + offset))) == 1
  })))

  Part {
    is_cut: false,
    blend: 0,
    base: parts[0].base.map(base => Vec3.of(base.xy(), 0.0)),
    arcs,
    stack,
  }
}

// A blended cut takes profiles that were added in a row on one axis, with sharp joins, as one.
fn with_stacks(parts: [Part]) -> List<Part> {
  var all = List<Part>(), row = List<Part>()
  for at, part in parts {
    is_in_row = part.blend == 0 and part.axis() is not none and part.axis() == row.last()?.axis()
    if not is_in_row { row.clear() }
    row.push(part)
    if not is_in_row or not parts[at..].any(later => later.is_cut and later.blend > 0) {
      all.push(part)
      continue
    }

    // The stack replaces what stood for the row so far, unless that's blended with other clay.
    if all.size == 1 or all[all.size - 1].blend == 0 { _ = all.pop() }
    all.push(stack_of(row))
  }

  all
}

fn Part.axis(self) -> Vec2? {
  if @is_cut { none } else { @base?.xy() }
}

fn Part.distance_to_arcs(self, point: Vec3) -> F64 {
  var nearest = F64.infinity()
  for arc in @arcs { nearest = min(nearest, arc.distance(point)) }
  nearest
}

// The distance to the endless upright cylinder that holds a profile.
fn Part.distance_to_column(self, point: Vec3) -> F64? {
  var radius = 0.0
  for arc in @arcs {
    radius = max(radius, max(arc.corner.x, max(arc.from.x, arc.to.x)))
  }

  (point - try @base).xy().length() - radius
}

// The corners of boxes that between them hold the part, before any blend.
fn Part.extremes(self) -> List<Vec3> {
  points = @arcs.flat_map(arc => List.filled_by(65, at => arc.at(F64(at) / 64)))
  points.flat_map(point => [-1.0, 1.0].map(side => match @base {
    some(base) => base + vec3(side * point.x, side * point.x, point.y)
    none => point.xyz() + vec3(side, side, side) * point.w
  }))
}

// Where slip is poured. `way` is straight up or straight down.
data Opening { center: Vec3, radius: F64, way: Vec3 }

// A blend may swell the clay past the box from `low` to `high`.
pub type Clay {
  parts: List<Part>,
  openings: List<Opening>,
  low: Vec3,
  high: Vec3,
  swelling: F64,
  is_lean: Bool = false,
}

pub fn Clay.size(self) -> F64 { (@high - @low).max_abs_component() }

// These give a ball that holds all of the clay.
pub fn Clay.center(self) -> Vec3 { @low.mix(@high, 0.5) }
pub fn Clay.radius(self) -> F64 { (@high - @low).length() / 2 + @swelling }

// The reference can't tell which of a cut's ends are open, and its blends cling to them all. So it
// has the most clay that a description can mean. This gives the least, in which blends cling to
// nothing that's above or below an earlier turned cut. The two only differ where a shape is blended
// on in or beside that column.
pub fn Clay.lean(self) -> Clay { Clay { ..self, is_lean: true } }

// Negative inside the clay.
pub fn Clay.distance(self, point: Vec3) -> F64 {
  var distance = @parts[0].distance(point), to_cling_to = distance
  for part in @parts[1..] {
    to_part = part.distance(point)
    if part.is_cut {
      to_hidden = if @is_lean { part.distance_to_column(point) else to_part } else { to_part }
      to_cling_to = -blended(-to_cling_to, to_hidden, part.blend)
      distance = -blended(-distance, to_part, part.blend)
    } else {
      to_cling_to = blended(to_cling_to, to_part, part.blend)
      distance = min(distance, to_cling_to)
    }
  }

  distance
}

// The way out of the first opening that a spot on the surface lies in.
pub fn Clay.way_out(self, spot: Vec3) -> Vec3? {
  slopes = [vec3(1e-4, 0.0, 0.0), vec3(0.0, 1e-4, 0.0), vec3(0.0, 0.0, 1e-4)].map(
    step => @distance(spot + step) - @distance(spot - step)
  )
  facing = vec3(slopes[0], slopes[1], slopes[2])
  @openings.first_where(opening => {
    (spot - opening.center).xy().length() <= opening.radius
      and (spot.z - opening.center.z).abs() <= 2
      and facing.dot(opening.way) >= facing.xy().length()
  })?.way
}

fn blended(a: F64, b: F64, width: F64) -> F64 {
  if width == 0 { return min(a, b) }
  share = (0.5 + (b - a) / (2 * width)).clamp(0, 1)
  a * share + b * (1 - share) - width * share * (1 - share)
}

// The description has to be a valid one.
pub fn Clay.new(description: Str) -> Clay {
  var parts = List<Part>(), openings = List<Opening>(), blend = 0.0
  for line in description.lines() {
    words = line.cut('#').0.words().list()
    match words {
      [] => {}
      ["blend", width] => blend = read_point(width).x
      ["pour", way, "at", base, rim] => openings.push(read_opening(way, base, rim))
      ["pour", way, rim] => openings.push(read_opening(way, "0,0,0", rim))
      ["cut", ..] => parts.push(read_part(words[1..], true, blend))
      else => parts.push(read_part(words, false, blend))
    }
  }

  first = parts[0].extremes()[0]
  var low = first, high = first, swelling = 0.0
  for part in parts {
    if part.is_cut { continue }
    for point in part.extremes() { (low, high) = (low.min(point), high.max(point)) }
    swelling += part.blend / 4
  }

  Clay { parts: with_stacks(parts), openings, low, high, swelling }
}

fn read_opening(way: Str, base: Str, rim: Str) -> Opening {
  Opening {
    center: read_point(base).xyz() + vec3(0.0, 0.0, read_point(rim).y),
    radius: read_point(rim).x,
    way: vec3(0.0, 0.0, if way == "down" { -1.0 } else { 1.0 }),
  }
}

fn read_part(words: [Str], is_cut: Bool, blend: F64) -> Part {
  tube = Part { is_cut, blend, base: none, arcs: [] }
  match words {
    ["sphere", ball] => Part { ..tube, arcs: read_path([ball, ball]) }
    ["tube", ..] => Part { ..tube, arcs: read_path(words[1..]) }
    [_, "at", base, ..] => Part {
      ..tube,
      base: read_point(base).xyz(),
      arcs: read_profile(words[3..]),
    }
    else => Part { ..tube, base: vec3(0.0, 0.0, 0.0), arcs: read_profile(words[1..]) }
  }
}

// A stretch that runs along the axis is no part of the surface. Nor is the face that joins a ring
// to the axis, so ends that are level with each other are only joined to each other.
fn read_profile(words: [Str]) -> List<Arc> {
  (first, last) = (read_point(words[0]), read_point(words[words.size - 1]))
  to_axis = [first, last].map(end => straight(end, vec4(0.0, end.y, 0.0, 0.0)))
  arcs = read_path(words) + if first.y == last.y { [straight(first, last)] } else { to_axis }
  arcs.filter(arc => arc.at(0.5).x > 0)
}

fn read_path(words: [Str]) -> List<Arc> {
  points = words.map(read_point)
  is_rounded = List.filled_by(words.size, at => at < words.size - 1 and words[at].starts_with("~"))
  var arcs = List<Arc>(), from = points[0]
  for at in 1..points.size {
    corner = points[at]
    if is_rounded[at] {
      to = if is_rounded[at + 1] { corner.mix(points[at + 1], 0.5) } else { points[at + 1] }
      arcs.append(Arc { from, corner, to }.arms())
      from = to
    } else if at == 1 or not is_rounded[at - 1] {
      arcs.push(straight(from, corner))
      from = corner
    }
  }

  arcs
}

fn read_point(word: Str) -> Point {
  var numbers =
    word.trim_prefix("~").split(',').map(part => part.to_float() else panic("expected a number"))
  numbers.grow_to(4, 0)
  vec4(numbers[0], numbers[1], numbers[2], numbers[3])
}
