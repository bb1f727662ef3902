// Finds where turned cuts open onto the air, so that later blends don't cling to their level ends.
part of solid

import math
import vectors { vec3 }
import ./geometry { rounding }
import ./rays { Ray }
import ./shapes { Face }

// A cut's level face that has air beyond at least some of it. `overhead` is the earlier shapes that
// have clay straight beyond it, such as a handle, along with the cuts that were made in them.
type Mouth { face: Face, overhead: List<Overhead> }

// `headroom` is how far beyond the mouth the step's shape begins to count. It matters if that's
// also the shape that the recess is sunk in, as when a goblet's bowl is over a groove in its foot.
type Overhead { step: Step, headroom: F64 }

// A cut as later blends see it. Its `step` has these mouths drawn out into the distance.
type LongCut { step: Step, mouths: List<Mouth> }

// Takes a point's distance before and after the cut as it was described. Returns its distance as if
// the cut ran on past its mouths, but spared the clay that it met there.
fn LongCut.apply(self, point: Vec3, before: F64, after: F64) -> F64 {
  var distance = @step.apply(point, before)
  for mouth in @mouths {
    if distance <= after { break }
    distance = min(distance, mouth.distance_to_overhead(point))
  }

  max(after, distance)
}

fn Mouth.distance_to_overhead(self, point: Vec3) -> F64 {
  var distance = F64.infinity()
  for Overhead { step, headroom } in @overhead {
    if step.is_out_of_reach(point, distance) { continue }
    to_shape = max(step.shape.distance(point), headroom - height_beyond(@face, point))
    distance = step.join(distance, to_shape)
  }

  distance
}

fn height_beyond(face: Face, point: Vec3) -> F64 {
  (point.z - face.base.z - face.height) * face.outward
}

// Returns none unless that step is a cut with a mouth, and a later shape is blended on.
fn find_long_cut(steps: [Step], at: Int) -> LongCut? {
  (earlier, cut, later) = (steps[..at], steps[at], steps[at + 1..])
  if cut.action != :cut or not later.any(step => step.action == :add and step.blend > 0) {
    return none
  }

  later_cuts = later.filter(step => step.action == :cut)
  mouths =
    cut.shape.level_faces().filter_map(face => find_mouth(face, cut.blend, earlier, later_cuts))
  if mouths.is_empty() { return none }
  LongCut {
    step: Step { ..cut, shape: cut.shape.drawn_out(mouths.map(mouth => mouth.face)) },
    mouths,
  }
}

// Later cuts count, since a stepped recess may be written from its floor up.
fn find_mouth(face: Face, blend: F64, earlier: [Step], later_cuts: [Step]) -> Mouth? {
  steps = earlier + later_cuts
  clay = Solid.rough(steps)

  // A blended cut wears through a skin of up to half the blend's width.
  lift = blend / 2 + rounding
  if probes(face, lift).all(probe => clay.distance(probe.origin) < 0) { return none }

  var overhead = List<Overhead>()
  for at, step in earlier {
    if step.action == :add {
      cuts = steps[at..].filter(other => other.action == :cut)

      // A stack may hold both a cap that's over the mouth and the body that the recess is sunk in.
      // Taken whole, the body would count as overhead too, and blends would cling to the mouth
      // again.
      for described in stacks.taken_apart(step) {
        headroom = headroom_under(described.shape, cuts, face, lift) else continue
        overhead.push(Overhead { step: described, headroom })
      }
    } else if not overhead.is_empty() {
      overhead.push(Overhead { step, headroom: -F64.infinity() })
    }
  }

  Mouth { face, overhead }
}

// Returns none if the cuts leave nothing of the shape straight beyond the face.
fn headroom_under(shape: Shape, cuts: [Step], face: Face, lift: F64) -> F64? {
  remains = Solid.rough([Step { action: :add, shape, blend: 0 }] + cuts)
  gaps = probes(try ring_under(face, shape.bounds), lift).filter_map(probe => {
    if remains.distance(probe.origin) < 0 { return 0.0 }
    ((try rays.first_spot(remains, probe)).point - probe.origin).length()
  })

  gaps.min_by(gap => gap)
}

// Narrows the face to the ring that's in line with the box, so that probes don't miss a small
// shape.
fn ring_under(face: Face, box: Bounds) -> Face? {
  (middle, reach) = ((box.center() - face.base).xy().length(), box.sides().xy().length() / 2)
  inner_radius = max(face.inner_radius, middle - reach)
  outer_radius = min(face.outer_radius, middle + reach)
  if inner_radius < outer_radius { Face { ..face, inner_radius, outer_radius } } else { none }
}

const probe_count = 4000
const golden_angle = math.pi * (3 - 5.0.sqrt())

// Rays that head straight out from just beyond the face, spread like the seeds of a sunflower.
fn probes(face: Face, lift: F64) -> List<Ray> {
  direction = vec3(0.0, 0.0, face.outward)
  (inner, outer) = (face.inner_radius.powi(2), face.outer_radius.powi(2))
  List.filled_by(probe_count, at => {
    radius = (inner + (outer - inner) * (F64(at) + 0.5) / F64(probe_count)).sqrt()
    angle = F64(at) * golden_angle
    on_face = face.base + vec3(radius * angle.cos(), radius * angle.sin(), face.height)
    Ray { origin: on_face + direction * lift, direction }
  })
}
