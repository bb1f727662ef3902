// Rounds the corners of tubes and profiles. A curve cuts inside its corner and never overshoots, so
// it can't add an overhang that the points don't have, as a spline through them could.
import vectors

// A tube uses all four components, and a profile only the first two.
pub type Point = vectors.Vec4<F64>
pub data Corner { point: Point, is_rounded: Bool }

const degrees_per_segment = 3.0

// How far a segment may lie from its curve, as a share of the whole path's size.
const max_sag = 1.0 / 4000

// Returns the path as points to join with straight lines. A curve reaches to a sharp neighbor, or
// halfway to a rounded one. The ends have no corner to round.
pub fn flatten(corners: [Corner]) -> List<Point> {
  size = longest_side(corners)
  var points = List<Point>()
  for at, corner in corners {
    if not is_curved(corners, at) {
      points.push(corner.point)
      continue
    }

    start = curve_end(corners, at, at - 1)
    end = curve_end(corners, at, at + 1)
    count = segment_count(corner.point - start, end - corner.point, size)
    for step in 1..count {
      share = F64(step) / F64(count)
      points.push(start.mix(corner.point, share).mix(corner.point.mix(end, share), share))
    }

    if is_curved(corners, at + 1) { points.push(end) }
  }

  points
}

fn is_curved(corners: [Corner], at: Int) -> Bool {
  0 < at < corners.size - 1 and corners[at].is_rounded
}

fn curve_end(corners: [Corner], at: Int, neighbor: Int) -> Point {
  point = corners[neighbor].point
  if is_curved(corners, neighbor) { point.mix(corners[at].point, 0.5) } else { point }
}

fn longest_side(corners: [Corner]) -> F64 {
  first = corners.first() else return 0
  var low = first.point, high = first.point
  for corner in corners {
    (low, high) = (low.min(corner.point), high.max(corner.point))
  }

  (high - low).max_abs_component()
}

fn segment_count(arriving: Point, leaving: Point, path_size: F64) -> Int {
  cosine = arriving.normalize_or_zero().dot(leaving.normalize_or_zero()).clamp(-1, 1)
  by_angle = cosine.acos().to_degrees() / degrees_per_segment

  // A long curve may hardly turn, and still make a waist that's deep enough to lock a mold. Its sag
  // falls with the square of the number of segments.
  bend = (leaving - arriving) / 4.0
  sag = bend.xyz().length() + bend.w.abs()
  by_sag = if sag > 0 { (sag / path_size / max_sag).sqrt() } else { 0.0 }
  max(by_angle, by_sag).ceil().to_int() else panic("a curve's turn and its sag are both limited")
}
