import math { pi }
import /test/reference { Clay }
import /test/trial
import ./description
import ./fixtures { Lump, Radius, add, drum, hollow_ball, lumpy, spool }

fn area_of(solid: Solid) -> F64 { math.sum_of(spread(solid, 60), sample => sample.area) }

test "the samples' areas add up to the surface's, within a percent" {
  expect (area_of(hollow_ball()) / (4 * pi * (400 + 100))).is_near(1, 0.01)

  faces = pi * (4 * 400 - 2 * 64)
  walls = 2 * pi * (20 * 10 + 8 * 20)
  expect (area_of(spool()) / (faces + walls)).is_near(1, 0.01)
}

test "a level groove is sampled even if it's a tenth of the spacing" {
  height = 40 + F64(each(0..4)) / 2
  pot = Solid([add(drum(40, 0, height)), add(drum(35, 0, 100)), add(drum(40, height + 0.2, 100))])
  expect spread(pot, 50).any(sample => {
    sample.spot.normal.z.abs() < 0.1 and sample.spot.point.xy().length() < 36
  })
}

test "every sample is on the surface, and starts its paths in the air" (lumps: [Lump; 3]) {
  model = lumpy(lumps)
  for sample in spread(model, 8) {
    expect 0 <= model.distance(sample.spot.point) < model.tolerance() / 32
    expect model.distance(sample.spot.launch) >= 0
    expect sample.spot.normal.length().is_near(1, 1e-9)
  }
}

type Seam = level | upright | refilled
type Quarter = Int where 1 <= it <= 3
type FewLines = Int where 1 <= it <= 16

// A drum that's 32 mm wide and tall, in parts that meet flush.
fn drum_in_parts(seam: Seam, at: Quarter) -> Text {
  (radius, height) = (4 * at, 8 * at)
  match seam {
    :level => "turn 16,0 16,{height}\nturn 16,{height} 16,32"
    :upright => "turn {radius},0 {radius},32\nturn {radius},0 16,0 16,32 {radius},32 {radius},0"
    :refilled => "turn 16,0 16,32\ncut turn 12,4 12,{height}\nturn 12,4 12,{height}"
  }
}

test "no sample lies on a seam inside the clay" (core: Radius, detail: FewLines) {
  set_time_limit(120s)
  parts = drum_in_parts(each(Seam.all), each(1..=3))
  model = description.parse("{parts}\nsphere 0,0,16,{2 * core}")
  whole = Clay("turn 16,0 16,32")
  for sample in spread(model, detail) {
    expect whole.distance(sample.spot.point).abs() < trial.allowance(whole)
  }
}
