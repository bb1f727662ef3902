import ./description

fn findings_of(text: Str, min_draft: MinDraft = 2) -> Findings {
  model = description.parse(text)
  Findings(mold.plan(model, samples.spread(model, 20), 2), samples.spacing(model, 20), min_draft)
}

test "a drum's wall is barely sloped, and only its ends need their own piece" {
  // The wall is half of the surface, and each end is a quarter.
  found = findings_of("turn 20,0 20,20")
  expect found.undercuts.is_empty() and found.shares.size == 2
  for share in found.shares {
    expect (share.area / found.area).is_near(0.5, 0.01)
    expect (share.sole / found.area).is_near(0.25, 0.01)
    expect (share.barely_sloped / found.area).is_near(0.25, 0.01)
  }
}

test "a wall with 2.86 degrees of draft is marked only if more is asked for" {
  set_time_limit(120s)
  beaker = "turn 20,0 22,40"
  expect findings_of(beaker, min_draft: 2.8).shares.all(share => share.barely_sloped == 0)
  [lid, cup] = findings_of(beaker, min_draft: 2.9).shares else panic("expected two pieces")
  expect cup.pull.describe() == "straight down" and cup.barely_sloped.is_near(5284, 100)
  expect lid.barely_sloped == 0
}

test "two bubbles are two undercuts, and all the areas add up" {
  found = findings_of("sphere 0,0,0,20\ncut sphere 0,0,-14,3\ncut sphere 0,0,12,6")
  [large, small] = found.undercuts else panic("expected two undercuts")
  expect large.point.z > 5 and large.area.is_near(452, 45)
  expect small.point.z < -10 and small.area < large.area
  freed = math.sum_of(found.shares, share => share.area)
  expect (freed + found.trapped_area()).is_near(found.area, 1e-6)
}
