// Turns the borders between a square picture's pixels into smooth lines.
import vectors { vec2 }
import ./geometry { Vec2 }

// Its points are in pixels, from the top left. A closed line ends where it starts.
pub type Line = List<Vec2>

// A corner where four pixels meet.
type Corner = (Int, Int)

// Follows the borders between neighboring pixels a and b for which `divides(a, b)` is true. Pixels
// are numbered row by row. For a region, pass whether a is in it and b isn't: its lines are closed
// if it doesn't touch the picture's edge.
pub fn outline(side: Int, divides: fn(Int, Int) -> Bool) -> List<Line> {
  var exits = Map<Corner, List<Corner>>(), entries = Map<Corner, Int>()
  for (from, to) in borders(side, divides) {
    exits.get_or_insert(from, []).push(to)
    entries.increment(to)
  }

  // Open lines go first, so that none is entered in its middle. What's left is loops.
  loose_ends = exits.filter((corner, ways) => ways.size > (entries.get(corner) else 0)).keys()
  var lines = List<Line>()
  for start in loose_ends + exits.keys() {
    line = follow(edit exits, start)
    if line.size > 1 { lines.push(simplified(smoothed(line))) }
  }

  lines
}

// Each border is one pixel long, and runs with a on its right.
fn borders(side: Int, divides: fn(Int, Int) -> Bool) -> List<(Corner, Corner)> {
  var found = List<(Corner, Corner)>()
  for y in 0..side {
    for x in 0..side {
      here = y * side + x
      if x > 0 and divides(here - 1, here) { found.push(((x, y), (x, y + 1))) }
      if x > 0 and divides(here, here - 1) { found.push(((x, y + 1), (x, y))) }
      if y > 0 and divides(here - side, here) { found.push(((x + 1, y), (x, y))) }
      if y > 0 and divides(here, here - side) { found.push(((x, y), (x + 1, y))) }
    }
  }

  found
}

fn follow(edit exits: Map<Corner, List<Corner>>, start: Corner) -> Line {
  var line = List<Vec2>(), corner = start
  loop {
    line.push(vec2(F64(corner.0), F64(corner.1)))
    edit ways = exits.get(corner) else return line
    corner = ways.pop() else return line
  }
}

// Irons out the stair steps. Short lines get fewer passes, or a speck would shrink to nothing.
fn smoothed(take line: Line) -> Line {
  last = line.size - 1
  for _ in 0..min(last / 8, 6) {
    line = List.filled_by(line.size, at => {
      if 0 < at < last { return eased(line[at - 1], line[at], line[at + 1]) }
      if line[0] == line[last] { eased(line[last - 1], line[0], line[1]) } else { line[at] }
    })
  }

  line
}

fn eased(before: Vec2, point: Vec2, after: Vec2) -> Vec2 { point.mix(before.mix(after, 0.5), 0.5) }

// How far a simplified line may stray, in pixels.
const max_stray = 0.35

// The Douglas-Peucker algorithm.
fn simplified(line: [Vec2]) -> Line {
  (first, last) = (line[0], line[line.size - 1])
  farthest = line.find_max_by(point => stray(point, first, last)) else panic("a line has points")
  if stray(line[farthest], first, last) <= max_stray { return [first, last] }
  simplified(line[..=farthest]) + simplified(line[farthest..])[1..]
}

fn stray(point: Vec2, from: Vec2, to: Vec2) -> F64 {
  heading = (to - from).normalize_or_zero()
  along = (point - from).dot(heading).clamp(0, (to - from).length())
  (point - from - heading * along).length()
}
