import ./description

fn findings_of(text: Str, min_draft: MinDraft = 2) -> Findings {
  model = description.parse(text)
  Findings(mold.plan(model, samples.spread(model, 20), 2), samples.spacing(model, 20), min_draft)
}

test "a drum's wall is barely sloped, and only its ends need their own piece" {
  // The wall is half of the surface, and each end is a quarter.
  found = findings_of("turn 20,0 20,20")
  expect found.undercuts.is_empty() and found.shares.size == 2
  for share in found.shares {
    expect (share.area / found.area).is_near(0.5, 0.01)
    expect (share.sole / found.area).is_near(0.25, 0.01)
    expect (share.barely_sloped / found.area).is_near(0.25, 0.01)
  }
}

test "a wall with 2.86 degrees of draft is marked only if more is asked for" {
  set_time_limit(120s)
  beaker = "turn 20,0 22,40"
  expect findings_of(beaker, min_draft: 2.8).shares.all(share => share.barely_sloped == 0)
  [lid, cup] = findings_of(beaker, min_draft: 2.9).shares else panic("expected two pieces")
  expect cup.pull.describe() == "straight down" and cup.barely_sloped.is_near(5284, 100)
  expect lid.barely_sloped == 0
}

test "two bubbles are two undercuts, and all the areas add up" {
  found = findings_of("sphere 0,0,0,20\ncut sphere 0,0,-14,3\ncut sphere 0,0,12,6")
  [large, small] = found.undercuts else panic("expected two undercuts")
  expect large.point.z > 5 and large.area.is_near(452, 45)
  expect small.point.z < -10 and small.area < large.area
  freed = math.sum_of(found.shares, share => share.area)
  expect (freed + found.trapped_area()).is_near(found.area, 1e-6)
}

// The area of the samples that face up at a height of 10, between two radii.
fn mouth_area(text: Str, inner: F64, outer: F64) -> F64 {
  on_mouth = samples.spread(description.parse(text), 20).filter(sample => {
    Spot { point, normal, .. } = sample.spot
    normal.z > 0.5.sqrt() and point.z.is_near(10, 0.001) and inner <= point.xy().length() < outer
  })

  math.sum_of(on_mouth, sample => sample.area)
}

test "a spot counts for its first opening, and for a piece only if it's covered" {
  set_time_limit(120s)
  dish = "turn 15,0 20,10\nturn 5,15 5,18\npour up 11,10\npour up 20,10"
  found = findings_of(dish)
  [middle, around] = found.opening_areas else panic("expected two openings")
  expect middle.opening.line_number == 3 and around.opening.line_number == 4
  expect middle.covered > 0 and middle.covered.is_near(mouth_area(dish, 0, 5), 1e-6)
  expect middle.open.is_near(mouth_area(dish, 5, 11), 1e-6)
  expect around.open.is_near(mouth_area(dish, 11, 21), 1e-6) and around.covered == 0
  freed = math.sum_of(found.shares, share => share.area)
  expect (freed + found.trapped_area() + middle.open + around.open).is_near(found.area, 1e-6)
}
