fn sharp(x: F64, y: F64) -> Corner {
  Corner { point: vectors.vec4(x, y, 0.0, 0.0), is_rounded: false }
}

fn rounded(x: F64, y: F64) -> Corner { Corner { ..sharp(x, y), is_rounded: true } }

test "sharp corners and ends stay where they are" {
  corners = [rounded(0, 0), sharp(8, 0), rounded(8, 8)]
  expect flatten(corners) == corners.map(corner => corner.point)
}

test "a rounded corner is cut" {
  points = flatten([sharp(0, 0), rounded(8, 0), sharp(8, 8)])
  expect points.size == 39
  expect points[19] == sharp(6, 2).point
}

test "a profile that only widens still only widens" (moves: List<(u8, u8, Bool)>) {
  var corners: List<Corner> = [sharp(0, 0)], x = 0.0, y = 0.0
  for (outward, upward, is_rounded) in moves {
    x += F64(outward)
    y += F64(upward)
    corners.push(Corner { ..sharp(x, y), is_rounded })
  }

  points = flatten(corners)
  expect points.first() == sharp(0, 0).point and points.last() == sharp(x, y).point
  for at in 1..points.size {
    expect points[at].x >= points[at - 1].x and points[at].y >= points[at - 1].y
  }
}
