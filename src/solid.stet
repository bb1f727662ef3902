// The clay model: shapes that are added or cut away in order, with blended joins.
part mouths

import ./geometry { Bounds, Vec3 }
import ./openings { Opening }
import ./shapes { Shape }
import ./stacks

pub type Action = add | cut

// `blend` is the gap below which this shape and the clay before it run together. 0 is a sharp join.
// `stacked_from` is empty unless stacks.stet made the shape by joining others.
pub data Step { action: Action, shape: Shape, blend: F64, stacked_from: List<Shape> = [] }

// Whether the shape is plainly too far away to change a point's distance from the clay so far.
fn Step.is_out_of_reach(self, point: Vec3, distance: F64) -> Bool {
  to_box = @shape.bounds.distance(point)
  to_box > 0 and to_box > @blend + if @action == :add { distance } else { -distance }
}

// A point's distance from the clay after this step, given its distance before.
fn Step.apply(self, point: Vec3, distance: F64) -> F64 {
  if @is_out_of_reach(point, distance) { distance } else { @join(distance, @shape.distance(point)) }
}

fn Step.join(self, distance: F64, to_shape: F64) -> F64 {
  match @action {
    :add => smooth_min(distance, to_shape, @blend)
    :cut => -smooth_min(-distance, to_shape, @blend)
  }
}

// `long_cuts` has an entry for each step.
pub type Solid {
  steps: List<Step>,
  long_cuts: List<LongCut?>,
  pub readonly bounds: Bounds,
  pub readonly openings: List<Opening> = [],
}

pub fn Solid.new(described: [Step], openings: [Opening] = []) -> Solid {
  require described.any(step => step.action == :add)

  steps = stacks.with_stacks_joined(described)
  var solid = Solid.rough(steps)
  solid.long_cuts = List.filled_by(steps.size, at => find_long_cut(steps, at))
  solid.shrink_bounds()
  solid.openings = openings
  solid
}

// It has loose bounds and no long cuts.
fn Solid.rough(take steps: List<Step>) -> Solid {
  var bounds = Bounds.empty(), swelling = 0.0
  for step in steps {
    if step.action == :cut { continue }
    bounds = bounds.joined(step.shape.bounds)

    // A blend swells the clay most where the two surfaces coincide.
    swelling = -smooth_min(-swelling, 0, step.blend)
  }

  Solid { long_cuts: List.filled(steps.size, none), steps, bounds: bounds.grown(swelling) }
}

// Cuts and blends can leave the bounds far larger than the clay, which would make the rays, the
// samples and the tolerance that much coarser.
fn Solid.shrink_bounds(edit self) {
  loop {
    size = @bounds.longest_side()
    var found = Bounds.empty()

    // The floor keeps a mere point of clay from shrinking them for ever.
    @enclose_clay(@bounds, max(size / 128, 0.01), edit found)
    if found == Bounds.empty() { return }
    @bounds = found
    if found.longest_side() > 0.9 * size { return }
  }
}

// Grows `found` to hold all the clay in the box, by splitting the box into cells of at most that
// size.
fn Solid.enclose_clay(self, box: Bounds, cell_size: F64, edit found: Bounds) {
  if found.holds(box) or @distance(box.center()) > box.sides().length() / 2 { return }
  if box.longest_side() <= cell_size {
    found = found.joined(box)
  } else {
    for half in box.halves() { @enclose_clay(half, cell_size, edit found) }
  }
}

// Negative inside the clay. Rays stride by this, so it must never overstate how far the surface is.
pub fn Solid.distance(self, point: Vec3) -> F64 {
  var distance = F64.infinity()
  for at, step in @steps {
    if step.is_out_of_reach(point, distance) { continue }
    to_shape = step.shape.distance(point)

    // Long cuts are slow, and only matter where a later shape is being blended on.
    is_blending = (distance - to_shape).abs() < step.blend and step.action == :add
    if is_blending and @long_cuts[..at].any(long_cut => long_cut is not none) {
      return @distance_with_long_cuts(point)
    }

    distance = step.join(distance, to_shape)
  }

  distance
}

// `distance` falls to 0 across a flush cut's mouth, though there's no clay there. So shapes blend
// with `for_blends` instead, which has the long cuts. The clay itself only gets the cuts that were
// described, so a long cut can't remove any, even if it has overlooked something that's overhead.
fn Solid.distance_with_long_cuts(self, point: Vec3) -> F64 {
  var distance = F64.infinity(), for_blends = F64.infinity()
  for at, step in @steps {
    before = replace(edit for_blends, step.apply(point, for_blends))
    match step.action {
      :add => distance = min(distance, for_blends)
      :cut => {
        // This test only saves time. If the two distances were equal before this cut, as they
        // usually are, `for_blends` already holds what this cut makes of `distance`.
        distance = if distance == before { for_blends } else { step.apply(point, distance) }
        if @long_cuts[at] is some(long_cut) {
          for_blends = long_cut.apply(point, before, for_blends)
        }
      }
    }
  }

  distance
}

pub fn Solid.tolerance(self) -> F64 { @bounds.tolerance() }

fn smooth_min(a: F64, b: F64, blend: F64) -> F64 {
  overlap = blend - (a - b).abs()
  if overlap > 0 { min(a, b) - overlap * overlap / (4 * blend) } else { min(a, b) }
}
