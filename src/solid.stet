// The clay model: shapes that are added or cut away in order, with blended joins.
import ./geometry { Bounds, Vec3 }
import ./shapes { Shape }

pub type Action = add | cut

// `blend` is the gap below which this shape and the clay before it run together. 0 is a sharp join.
pub data Step { action: Action, shape: Shape, blend: F64 }

// Whether the shape is plainly too far away to change a point's distance from the clay so far.
fn Step.is_out_of_reach(self, point: Vec3, distance: F64) -> Bool {
  to_box = @shape.bounds.distance(point)
  to_box > 0 and to_box > @blend + if @action == :add { distance } else { -distance }
}

pub type Solid { steps: List<Step>, pub readonly bounds: Bounds }

pub fn Solid.new(take steps: List<Step>) -> Solid {
  require steps.any(step => step.action == :add)

  var bounds = Bounds.empty(), swelling = 0.0
  for step in steps {
    if step.action == :cut { continue }
    bounds = bounds.joined(step.shape.bounds)

    // A blend swells the clay most where the two surfaces coincide.
    swelling = -smooth_min(-swelling, 0, step.blend)
  }

  var solid = Solid { steps, bounds: bounds.grown(swelling) }
  solid.shrink_bounds()
  solid
}

// Cuts and blends can leave the bounds far larger than the clay, which would make the rays, the
// samples and the tolerance that much coarser.
fn Solid.shrink_bounds(edit self) {
  loop {
    size = @bounds.longest_side()
    var found = Bounds.empty()

    // The floor keeps a mere point of clay from shrinking them for ever.
    @enclose_clay(@bounds, max(size / 128, 0.01), edit found)
    if found == Bounds.empty() { return }
    @bounds = found
    if found.longest_side() > 0.9 * size { return }
  }
}

// Grows `found` to hold all the clay in the box, by splitting the box into cells of at most that
// size.
fn Solid.enclose_clay(self, box: Bounds, cell_size: F64, edit found: Bounds) {
  if found.holds(box) or @distance(box.center()) > box.sides().length() / 2 { return }
  if box.longest_side() <= cell_size {
    found = found.joined(box)
  } else {
    for half in box.halves() { @enclose_clay(half, cell_size, edit found) }
  }
}

// Negative inside the clay. Rays stride by this, so it must never overstate how far the surface is.
pub fn Solid.distance(self, point: Vec3) -> F64 {
  var distance = F64.infinity()
  for step in @steps {
    if step.is_out_of_reach(point, distance) { continue }
    to_shape = step.shape.distance(point)
    distance = match step.action {
      :add => smooth_min(distance, to_shape, step.blend)
      :cut => -smooth_min(-distance, to_shape, step.blend)
    }
  }

  distance
}

// Rays may miss an overhang that's smaller than this.
pub fn Solid.tolerance(self) -> F64 { @bounds.longest_side() / 4000 }

fn smooth_min(a: F64, b: F64, blend: F64) -> F64 {
  overlap = blend - (a - b).abs()
  if overlap > 0 { min(a, b) - overlap * overlap / (4 * blend) } else { min(a, b) }
}
