// The clay model: shapes that are added or cut away in order, with blended joins.
part mouths

import ./geometry { Bounds, Vec3 }
import ./openings { Opening }
import ./shapes { Shape }

pub type Action = add | cut

// `blend` is the gap below which this shape and the clay before it run together. 0 is a sharp join.
pub data Step { action: Action, shape: Shape, blend: F64 }

// Whether the shape is plainly too far away to change a point's distance from the clay so far.
fn Step.is_out_of_reach(self, point: Vec3, distance: F64) -> Bool {
  to_box = @shape.bounds.distance(point)
  to_box > 0 and to_box > @blend + if @action == :add { distance } else { -distance }
}

// A point's distance from the clay after this step, given its distance before.
fn Step.apply(self, point: Vec3, distance: F64) -> F64 {
  if @is_out_of_reach(point, distance) { distance } else { @join(distance, @shape.distance(point)) }
}

fn Step.join(self, distance: F64, to_shape: F64) -> F64 {
  match @action {
    :add => smooth_min(distance, to_shape, @blend)
    :cut => -smooth_min(-distance, to_shape, @blend)
  }
}

// `long_cuts` has an entry for each step.
pub type Solid {
  steps: List<Step>,
  long_cuts: List<LongCut?>,
  pub readonly bounds: Bounds,
  pub readonly openings: List<Opening> = [],
}

pub fn Solid.new(described: [Step], openings: [Opening] = []) -> Solid {
  require described.any(step => step.action == :add)

  steps = with_stacks_joined(described)
  var solid = Solid.rough(steps)
  solid.long_cuts = List.filled_by(steps.size, at => find_long_cut(steps, at))
  solid.shrink_bounds()
  solid.openings = openings
  solid
}

// A blended cut wears away clay that's near a face, even one that's buried in a seam. So before
// such a cut, turned shapes that are added in a row on one axis, with sharp joins, become one
// shape.
fn with_stacks_joined(steps: [Step]) -> List<Step> {
  var joined = List<Step>(), start = 0
  for at, step in steps {
    if steps.get(at + 1) is some(next) and next.stacks_on(step) { continue }
    stack = steps[start..at + 1]
    if stack.size > 1 and steps[at..].any(later => later.action == :cut and later.blend > 0) {
      // Only the first of them may be blended with the clay before it.
      if start > 0 and stack[0].blend > 0 { joined.push(stack[0]) }
      joined.push(Step { ..step, shape: shapes.stacked(stack.map(part => part.shape)) })
    } else {
      joined.extend(stack)
    }

    start = at + 1
  }

  joined
}

fn Step.stacks_on(self, earlier: Step) -> Bool {
  @action == :add and earlier.action == :add and @blend == 0 and @shape.is_on_axis_of(earlier.shape)
}

// It has loose bounds and no long cuts.
fn Solid.rough(take steps: List<Step>) -> Solid {
  var bounds = Bounds.empty(), swelling = 0.0
  for step in steps {
    if step.action == :cut { continue }
    bounds = bounds.joined(step.shape.bounds)

    // A blend swells the clay most where the two surfaces coincide.
    swelling = -smooth_min(-swelling, 0, step.blend)
  }

  Solid { long_cuts: List.filled(steps.size, none), steps, bounds: bounds.grown(swelling) }
}

// Cuts and blends can leave the bounds far larger than the clay, which would make the rays, the
// samples and the tolerance that much coarser.
fn Solid.shrink_bounds(edit self) {
  loop {
    size = @bounds.longest_side()
    var found = Bounds.empty()

    // The floor keeps a mere point of clay from shrinking them for ever.
    @enclose_clay(@bounds, max(size / 128, 0.01), edit found)
    if found == Bounds.empty() { return }
    @bounds = found
    if found.longest_side() > 0.9 * size { return }
  }
}

// Grows `found` to hold all the clay in the box, by splitting the box into cells of at most that
// size.
fn Solid.enclose_clay(self, box: Bounds, cell_size: F64, edit found: Bounds) {
  if found.holds(box) or @distance(box.center()) > box.sides().length() / 2 { return }
  if box.longest_side() <= cell_size {
    found = found.joined(box)
  } else {
    for half in box.halves() { @enclose_clay(half, cell_size, edit found) }
  }
}

// Negative inside the clay. Rays stride by this, so it must never overstate how far the surface is.
pub fn Solid.distance(self, point: Vec3) -> F64 {
  var distance = F64.infinity()
  for at, step in @steps {
    if step.is_out_of_reach(point, distance) { continue }
    to_shape = step.shape.distance(point)

    // Long cuts are slow, and only matter where a later shape is being blended on.
    is_blending = (distance - to_shape).abs() < step.blend and step.action == :add
    if is_blending and @long_cuts[..at].any(long_cut => long_cut is not none) {
      return @distance_with_long_cuts(point)
    }

    distance = step.join(distance, to_shape)
  }

  distance
}

// `distance` falls to 0 across a flush cut's mouth, though there's no clay there. So shapes blend
// with `for_blends` instead, which has the long cuts. The clay itself only gets the cuts that were
// described, so a long cut can't remove any, even if it has overlooked something that's overhead.
fn Solid.distance_with_long_cuts(self, point: Vec3) -> F64 {
  var distance = F64.infinity(), for_blends = F64.infinity()
  for at, step in @steps {
    before = replace(edit for_blends, step.apply(point, for_blends))
    match step.action {
      :add => distance = min(distance, for_blends)
      :cut => {
        distance = if distance == before { for_blends } else { step.apply(point, distance) }
        if @long_cuts[at] is some(long_cut) {
          for_blends = long_cut.apply(point, before, for_blends)
        }
      }
    }
  }

  distance
}

// Rays may miss an overhang that's smaller than this.
pub fn Solid.tolerance(self) -> F64 { @bounds.longest_side() / 4000 }

fn smooth_min(a: F64, b: F64, blend: F64) -> F64 {
  overlap = blend - (a - b).abs()
  if overlap > 0 { min(a, b) - overlap * overlap / (4 * blend) } else { min(a, b) }
}
