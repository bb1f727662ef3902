import math { pi }
import ./fixtures { Lump, add, drum, hollow_ball, lumpy, spool }

fn area_of(solid: Solid) -> F64 { math.sum_of(spread(solid, 60), sample => sample.area) }

test "the samples' areas add up to the surface's, within a percent" {
  expect (area_of(hollow_ball()) / (4 * pi * (400 + 100))).is_near(1, 0.01)

  faces = pi * (4 * 400 - 2 * 64)
  walls = 2 * pi * (20 * 10 + 8 * 20)
  expect (area_of(spool()) / (faces + walls)).is_near(1, 0.01)
}

test "a level groove is sampled even if it's a tenth of the spacing" {
  height = 40 + F64(each(0..4)) / 2
  pot = Solid([add(drum(40, 0, height)), add(drum(35, 0, 100)), add(drum(40, height + 0.2, 100))])
  expect spread(pot, 50).any(sample => {
    sample.spot.normal.z.abs() < 0.1 and sample.spot.point.xy().length() < 36
  })
}

test "every sample is on the surface, and starts its paths in the air" (lumps: [Lump; 3]) {
  model = lumpy(lumps)
  for sample in spread(model, 8) {
    expect 0 <= model.distance(sample.spot.point) < model.tolerance() / 32
    expect model.distance(sample.spot.launch) >= 0
    expect sample.spot.normal.length().is_near(1, 1e-9)
  }
}
