// Points, boxes and balls. Lengths are in millimeters, with x to the right, y to the back and z up.
import vectors { vec3 }

pub type Vec2 = vectors.Vec2<F64>
pub type Vec3 = vectors.Vec3<F64>

// Lengths that are meant to be equal differ by less than this.
pub const rounding = 1e-9

pub data Bounds { low: Vec3, high: Vec3 }

pub fn Bounds.at(point: Vec3) -> Bounds { Bounds { low: point, high: point } }

// The box that holds nothing, from which others are built by `joined`.
pub fn Bounds.empty() -> Bounds { Bounds.at(vec3(0.0, 0.0, 0.0)).grown(-F64.infinity()) }

pub fn Bounds.grown(self, margin: F64) -> Bounds {
  corner = vec3(margin, margin, margin)
  Bounds { low: @low - corner, high: @high + corner }
}

pub fn Bounds.joined(self, other: Bounds) -> Bounds {
  Bounds { low: @low.min(other.low), high: @high.max(other.high) }
}

pub fn Bounds.holds(self, other: Bounds) -> Bool { @joined(other) == self }

// Splits the box across its longest side.
pub fn Bounds.halves(self) -> [Bounds; 2] {
  (low, middle, high) = (@low, @center(), @high)
  (lower_end, upper_start) = match @sides().dominant_axis() {
    0 => (Vec3 { ..high, x: middle.x }, Vec3 { ..low, x: middle.x })
    1 => (Vec3 { ..high, y: middle.y }, Vec3 { ..low, y: middle.y })
    else => (Vec3 { ..high, z: middle.z }, Vec3 { ..low, z: middle.z })
  }

  [Bounds { low, high: lower_end }, Bounds { low: upper_start, high }]
}

pub fn Bounds.center(self) -> Vec3 { @low.mix(@high, 0.5) }
pub fn Bounds.sides(self) -> Vec3 { @high - @low }
pub fn Bounds.longest_side(self) -> F64 { @sides().max_abs_component() }

// Rays may miss an overhang or a crack that's smaller than this, in clay of this size.
pub fn Bounds.tolerance(self) -> F64 { @longest_side() / 4000 }

// This is 0 inside the box.
pub fn Bounds.distance(self, point: Vec3) -> F64 { (point - point.max(@low).min(@high)).length() }

pub fn Bounds.around(points: [Vec3]) -> Bounds {
  var bounds = Bounds.empty()
  for point in points { bounds = bounds.joined(Bounds.at(point)) }
  bounds
}

pub data Ball { center: Vec3, radius: F64 }

pub fn Ball.distance(self, point: Vec3) -> F64 { (point - @center).length() - @radius }
pub fn Ball.bounds(self) -> Bounds { Bounds.at(@center).grown(@radius) }
