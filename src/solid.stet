// The clay model: shapes that are added or cut away in order, with blended joins.
import ./geometry { Bounds, Vec3 }
import ./shapes { Shape }

pub type Action = add | cut

// `blend` is the gap below which this shape and the clay before it run together. 0 is a sharp join.
pub data Step { action: Action, shape: Shape, blend: F64 }

// Whether the shape is plainly too far away to change a point's distance from the clay so far.
fn Step.is_out_of_reach(self, point: Vec3, distance: F64) -> Bool {
  to_box = @shape.bounds.distance(point)
  to_box > 0 and to_box > @blend + if @action == :add { distance } else { -distance }
}

pub type Solid { steps: List<Step>, pub readonly bounds: Bounds }

pub fn Solid.new(take steps: List<Step>) -> Solid {
  require steps.any(step => step.action == :add)

  var bounds = Bounds.empty(), swelling = 0.0
  for step in steps {
    if step.action == :cut { continue }
    bounds = bounds.joined(step.shape.bounds)

    // A blend swells the clay most where the two surfaces coincide.
    swelling = -smooth_min(-swelling, 0, step.blend)
  }

  Solid { steps, bounds: bounds.grown(swelling) }
}

// Negative inside the clay. Rays stride by this, so it must never overstate how far the surface is.
pub fn Solid.distance(self, point: Vec3) -> F64 {
  var distance = F64.infinity()
  for step in @steps {
    if step.is_out_of_reach(point, distance) { continue }
    to_shape = step.shape.distance(point)
    distance = match step.action {
      :add => smooth_min(distance, to_shape, step.blend)
      :cut => -smooth_min(-distance, to_shape, step.blend)
    }
  }

  distance
}

// Rays may miss an overhang that's smaller than this.
pub fn Solid.tolerance(self) -> F64 { @bounds.longest_side() / 4000 }

fn smooth_min(a: F64, b: F64, blend: F64) -> F64 {
  overlap = blend - (a - b).abs()
  if overlap > 0 { min(a, b) - overlap * overlap / (4 * blend) } else { min(a, b) }
}
