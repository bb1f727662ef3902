// Joins turned shapes on one axis into one shape, which has none of the faces that they bury.
part of shapes

pub fn Shape.is_on_axis_of(self, other: Shape) -> Bool {
  @form is :turned(base, _, _)
    and other.form is :turned(other_base, _, _)
    and base.xy() == other_base.xy()
}

// The shapes that it was stacked from, or else itself.
pub fn Shape.as_described(self) -> List<Shape> {
  if @parts.is_empty() { [self] } else { @parts }
}

// An edge that isn't level, and the position of the shape that it belongs to.
data Wall { edge: Edge, part: Size }

// Its heights are the model's own, so `base` is at a height of 0.
data Stack { base: Vec3, parts: [Shape], walls: List<Wall>, bounds: Bounds }

pub fn stacked(parts: [Shape]) -> Shape {
  require not parts.is_empty() and parts.all(part => part.is_on_axis_of(parts[0]))

  stack = Stack(parts)
  heights = stack.turning_heights()
  walls = stack.outer_walls(heights)
  section = Section(walls, stack.bounds.low.z, stack.bounds.sides().z)
  faces = heights.flat_map(height => section.spans_at(height)).filter(span => span.is_face())
  Shape { ..spun(stack.base, end_to_end(walls + faces.map(face => face.edge))), parts }
}

fn Stack.new(parts: [Shape]) -> Stack {
  var stack = Stack { base: vec3(0.0, 0.0, 0.0), parts, walls: [], bounds: Bounds.empty() }
  for part, shape in parts {
    :turned(base, _, section) = shape.form else panic("only a turned shape has an axis")
    stack.base = Vec3 { ..base, z: 0 }
    stack.bounds = stack.bounds.joined(shape.bounds)
    lift = vec2(0.0, base.z)
    for Edge { from, to } in section.edges.filter(edge => not edge.is_level()) {
      stack.walls.push(Wall { edge: Edge { from: from + lift, to: to + lift }, part })
    }
  }

  stack
}

// The heights at which a wall ends or crosses another, from the bottom up. Between two of them, the
// walls keep their order.
fn Stack.turning_heights(self) -> List<F64> {
  var found = List<F64>()
  for at, Wall { edge, .. } in @walls {
    found.append([edge.from.y, edge.to.y])
    found.append(@walls[..at].filter_map(other => edge.crossing_height(other.edge)))
  }

  var heights = List<F64>()
  for height in found.sorted() {
    if heights.last() is some(last) and height - last < rounding { continue }
    heights.push(height)
  }

  heights
}

// The stretches of the walls that aren't buried.
fn Stack.outer_walls(self, heights: [F64]) -> List<Edge> {
  var stretches = List.filled(@walls.size, List<Edge>())
  for layer in 1..heights.size {
    (low, high) = (heights[layer - 1], heights[layer])
    for at in @outer_walls_at((low + high) / 2) {
      edge = @walls[at].edge
      to = vec2(edge.radius_at(high), high)
      if edit stretches[at].last() is some(last) and last.to.y == low {
        last.to = to
      } else {
        stretches[at].push(Edge { from: vec2(edge.radius_at(low), low), to })
      }
    }
  }

  stretches.flat_map(edges => edges)
}

// The positions of the walls where a level line enters or leaves the clay, as it heads for the
// axis.
fn Stack.outer_walls_at(self, height: F64) -> List<Size> {
  var crossed = List<(F64, Size)>()
  for at, Wall { edge, .. } in @walls {
    if (edge.from.y > height) != (edge.to.y > height) { crossed.push((edge.radius_at(height), at)) }
  }

  var outer = List<(F64, Size)>(), entered = Set<Size>()
  for (radius, at) in crossed.sorted_by(((radius, _)) => -radius) {
    (part, was_in_air) = (@walls[at].part, entered.is_empty())
    if entered.has(part) { _ = entered.swap_remove(part) } else { entered.add(part) }
    if was_in_air == entered.is_empty() { continue }

    // Two walls with nothing between them are no surface.
    if outer.last() is some((last, _))
        and (last - radius < rounding or (was_in_air and @is_seam((last + radius) / 2, height))) {
      _ = outer.pop()
    } else {
      outer.push((radius, at))
    }
  }

  outer.map(((_, at)) => at)
}

// Whether the middle of a gap touches two of the shapes. Each follows a curve with corners of its
// own, so even a flush seam may be as wide as a crack that rays can miss.
fn Stack.is_seam(self, radius: F64, height: F64) -> Bool {
  (middle, width) = (@base + vec3(radius, 0.0, height), @bounds.longest_side() / 4000)
  @parts.count(part => part.distance(middle) < width / 2) >= 2
}
