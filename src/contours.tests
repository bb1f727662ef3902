fn region(side: Int, has: fn(Vec2) -> Bool) -> List<Line> {
  mask = List.filled_by(side * side, at => has(vec2(F64(at % side) + 0.5, F64(at / side) + 0.5)))
  outline(side, (a, b) => mask[a] and not mask[b])
}

test "a ring becomes two short, closed lines near its true edges" {
  center = vec2(50.0, 50.0)
  lines = region(100, point => 20 < (point - center).length() < 40)
  expect lines.size == 2
  for at, radius in [40.0, 20.0] {
    expect lines[at].first() == lines[at].last() and lines[at].size < 50
    expect lines[at].all(point => (point - center).length().is_near(radius, 0.5))
  }
}

test "a single pixel keeps its size" {
  square: Line = [vec2(1.0, 2.0), vec2(1.0, 1.0), vec2(2.0, 1.0), vec2(2.0, 2.0), vec2(1.0, 2.0)]
  expect region(3, point => point == vec2(1.5, 1.5)) == [square]
}

test "a border that isn't a loop is one line" {
  straight: Line = [vec2(4.0, 9.0), vec2(4.0, 0.0)]
  expect region(9, point => point.x > 4) == [straight]
}

test "any region's lines are closed" (cells: [[Bool; 5]; 5]) {
  mask = List.filled_by(
    49,
    at => 1 <= at % 7 <= 5 and 1 <= at / 7 <= 5 and cells[at / 7 - 1][at % 7 - 1],
  )
  lines = outline(7, (a, b) => mask[a] and not mask[b])
  expect lines.is_empty() == not mask.has(true)
  expect lines.all(line => line.size >= 4 and line.first() == line.last())
}
