// A blended cut wears away clay that's near a face, even one that's buried in a seam. So before
// such a cut, turned shapes that are added in a row on one axis, with sharp joins, become one
// shape. That stack has none of the faces that they bury.
import vectors { vec2, vec3 }
import ./geometry { Bounds, Vec3, rounding }
import ./sections { Edge, Section, end_to_end }
import ./shapes { Shape }
import ./solid { Step }

pub fn with_stacks_joined(steps: [Step]) -> List<Step> {
  var joined = List<Step>(), start = 0
  for at, step in steps {
    if steps.get(at + 1) is some(next) and stacks_on(next, step) { continue }
    row = steps[start..at + 1]
    if row.size > 1 and steps[at..].any(later => later.action == :cut and later.blend > 0) {
      // The row's first shape may be blended with the clay before it, but the others mustn't be. So
      // it's added by itself for the sake of that fillet, and then again in the stack, which is
      // added sharply. The second time adds no clay.
      if start > 0 and row[0].blend > 0 { joined.push(row[0]) }
      joined.push(Stack(row.map(member => member.shape)).step())
    } else {
      joined.extend(row)
    }

    start = at + 1
  }

  joined
}

fn stacks_on(step: Step, earlier: Step) -> Bool {
  is_sharply_added = step.action == :add and step.blend == 0 and earlier.action == :add
  is_sharply_added and step.shape.axis() is some(axis) and earlier.shape.axis() == axis
}

// A step for each shape that was joined to make this one, or else the step itself.
pub fn taken_apart(step: Step) -> List<Step> {
  if step.stacked_from.is_empty() { return [step] }
  step.stacked_from.map(shape => Step { action: :add, shape, blend: 0 })
}

// An edge that isn't level. `owner` is the position of its shape among the stack's members.
data Wall { edge: Edge, owner: Size }

// Its heights are the model's own, so `base` is at a height of 0.
data Stack { base: Vec3, members: List<Shape>, walls: List<Wall>, bounds: Bounds }

fn Stack.new(take members: List<Shape>) -> Stack {
  axis = members[0].axis() else panic("only turned shapes are stacked")
  var walls = List<Wall>(), bounds = Bounds.empty()
  for owner, shape in members {
    walls.append(shape.walls().map(edge => Wall { edge, owner }))
    bounds = bounds.joined(shape.bounds)
  }

  Stack { base: Vec3.of(axis, 0.0), members, walls, bounds }
}

// Adds all of the members at once, as one shape.
fn Stack.step(self) -> Step {
  heights = @turning_heights()
  walls = @outer_walls(heights)
  section = Section(walls, @bounds.low.z, @bounds.sides().z)
  faces = heights.flat_map(height => section.spans_at(height)).filter(span => span.is_face())
  shape = shapes.spun(@base, end_to_end(walls + faces.map(face => face.edge)))
  Step { action: :add, shape, blend: 0, stacked_from: @members }
}

// The heights at which a wall ends or crosses another, from the bottom up. Between two of them, the
// walls keep their order.
fn Stack.turning_heights(self) -> List<F64> {
  var found = List<F64>()
  for at, Wall { edge, .. } in @walls {
    found.append([edge.from.y, edge.to.y])
    found.append(@walls[..at].filter_map(other => edge.crossing_height(other.edge)))
  }

  var heights = List<F64>()
  for height in found.sorted() {
    if heights.last() is some(last) and height - last < rounding { continue }
    heights.push(height)
  }

  heights
}

// The stretches of the walls that aren't buried.
fn Stack.outer_walls(self, heights: [F64]) -> List<Edge> {
  var stretches = List.filled(@walls.size, List<Edge>())
  for layer in 1..heights.size {
    (low, high) = (heights[layer - 1], heights[layer])
    for at in @outer_walls_at((low + high) / 2) {
      edge = @walls[at].edge
      to = vec2(edge.radius_at(high), high)
      if edit stretches[at].last() is some(last) and last.to.y == low {
        last.to = to
      } else {
        stretches[at].push(Edge { from: vec2(edge.radius_at(low), low), to })
      }
    }
  }

  stretches.flat_map(edges => edges)
}

// The positions of the walls where a level line enters or leaves the clay, as it heads for the
// axis.
fn Stack.outer_walls_at(self, height: F64) -> List<Size> {
  var crossed = List<(F64, Size)>()
  for at, Wall { edge, .. } in @walls {
    if (edge.from.y > height) != (edge.to.y > height) { crossed.push((edge.radius_at(height), at)) }
  }

  var outer = List<(F64, Size)>(), entered = Set<Size>()
  for (radius, at) in crossed.sorted_by(((radius, _)) => -radius) {
    (owner, was_in_air) = (@walls[at].owner, entered.is_empty())
    if entered.has(owner) { _ = entered.swap_remove(owner) } else { entered.add(owner) }
    if was_in_air == entered.is_empty() { continue }

    // Two walls with nothing between them are no surface.
    if outer.last() is some((last, _))
        and (last - radius < rounding or (was_in_air and @is_seam((last + radius) / 2, height))) {
      _ = outer.pop()
    } else {
      outer.push((radius, at))
    }
  }

  outer.map(((_, at)) => at)
}

// Whether the middle of a gap touches two of the shapes. Each follows a curve with corners of its
// own, so even a flush seam may be as wide as a crack that rays can miss.
fn Stack.is_seam(self, radius: F64, height: F64) -> Bool {
  middle = @base + vec3(radius, 0.0, height)
  @members.count(shape => shape.distance(middle) < @bounds.tolerance() / 2) >= 2
}
