// Rounds the corners of tubes and profiles. A curve cuts inside its corner and never overshoots, so
// it can't add an overhang that the points don't have, as a spline through them could.
import vectors

// A tube uses all four components, and a profile only the first two.
pub type Point = vectors.Vec4<F64>
pub data Corner { point: Point, is_rounded: Bool }

const degrees_per_segment = 3.0

// Returns the path as points to join with straight lines. A curve reaches to a sharp neighbor, or
// halfway to a rounded one. The ends have no corner to round.
pub fn flatten(corners: [Corner]) -> List<Point> {
  var points = List<Point>()
  for at, corner in corners {
    if not is_curved(corners, at) {
      points.push(corner.point)
      continue
    }

    start = curve_end(corners, at, at - 1)
    end = curve_end(corners, at, at + 1)
    count = segment_count(corner.point - start, end - corner.point)
    for step in 1..count {
      share = F64(step) / F64(count)
      points.push(start.mix(corner.point, share).mix(corner.point.mix(end, share), share))
    }

    if is_curved(corners, at + 1) { points.push(end) }
  }

  points
}

fn is_curved(corners: [Corner], at: Int) -> Bool {
  0 < at < corners.size - 1 and corners[at].is_rounded
}

fn curve_end(corners: [Corner], at: Int, neighbor: Int) -> Point {
  point = corners[neighbor].point
  if is_curved(corners, neighbor) { point.mix(corners[at].point, 0.5) } else { point }
}

fn segment_count(arriving: Point, leaving: Point) -> Int {
  cosine = arriving.normalize_or_zero().dot(leaving.normalize_or_zero()).clamp(-1, 1)
  segments = cosine.acos().to_degrees() / degrees_per_segment
  segments.ceil().to_int() else panic("a corner turns by at most 180 degrees")
}
