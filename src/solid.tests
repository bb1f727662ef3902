import ./fixtures { Lump, Place, add, ball, hollow_ball, lumpy, origin, right }

test "a blend fills the gap between two shapes" {
  (left_ball, right_ball) = (ball(right * -11.0, 10), ball(right * 11.0, 10))
  expect Solid([add(left_ball), add(right_ball)]).distance(origin) == 1
  expect Solid([add(left_ball), add(right_ball, blend: 8)]).distance(origin) == -1
}

test "a cut removes clay" {
  expect hollow_ball().distance(origin) == 10
  expect hollow_ball().distance(right * 12.0) == -2
}

test "distance changes no faster than the point moves" (lumps: [Lump; 3], a: Place, b: Place) {
  model = lumpy(lumps)
  move = b.point() / 8.0
  expect (model.distance(a.point()) - model.distance(a.point() + move)).abs()
    <= move.length() + 1e-9
}

test "the bounds allow for blends that swell the clay" {
  shape = ball(origin, 10)
  model = Solid([add(shape), add(shape, blend: 8), add(shape, blend: 8)])
  expect model.bounds.high.x == 13.125
  expect model.distance(right * 13.125) == 0
}

test "skipping far shapes changes no distance" (lumps: [Lump; 3], place: Place) {
  model = lumpy(lumps)
  var plain = F64.infinity()
  for step in model.steps {
    sign = if step.action == :add { 1.0 } else { -1.0 }
    plain = sign * smooth_min(sign * plain, step.shape.distance(place.point()), step.blend)
  }

  expect model.distance(place.point()).is_near(plain, 1e-9)
}
