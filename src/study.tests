import ./description
import ./report

const dimpled_ball = "sphere 0,0,0,20\ncut sphere 13,-15,2,1.5"

fn asking(max_pieces: Size, detail: Detail, named: [Pull] = []) -> Settings {
  Settings { max_pieces, min_draft: 2, detail, named }
}

test "a dimple that only the views find still locks the mold" {
  model = description.parse(dimpled_ball)
  studied = Study(mold.plan(model, samples.spread(model, 3), 4), asking(4, 3))
  expect studied.verdict() == :locks and not studied.mold.fates.has(:trapped)
  expect studied.traps_only_between_samples()
}

test "planning again adds a piece for an undercut between the samples, if the limit allows it" {
  set_time_limit(120s)
  model = description.parse("{dimpled_ball}\ncut tube 0,0,-20,8 0,0,20,8")
  grid = samples.spread(model, 6)
  first = Study(mold.plan(model, grid, 3), asking(3, 6))
  expect first.verdict() == :locks and not first.mold.fates.has(:trapped)
  for (max_pieces, verdict) in [(2, Verdict.locks), (3, Verdict.releases)] {
    studied = examine(model, asking(max_pieces, 6)) else panic("it has a surface")
    expect studied.mold.samples.size > grid.size
    expect studied.verdict() == verdict and studied.mold.pieces.size == max_pieces
    expect report.full_text(studied).contains("\nUndercut") == (verdict == :locks)
  }
}

test "open surface that only the views show takes no piece, and doesn't lock the mold" {
  model = description.parse("turn 28,0 40,110\npour up 40,110")
  studied = examine(model, asking(each(1, 4), each(1, 2, 7))) else panic("it has a surface")
  expect studied.verdict() == :releases and studied.mold.pieces.size == 1
  shown = studied.views.flat_map(view => view.pixels.filter_map(cell => cell))
  on_mouth = shown.filter(pixel => pixel.spot.normal.z > 0.9)
  expect not on_mouth.is_empty()
  expect on_mouth.all(pixel => pixel.fate == :open and not pixel.is_barely_sloped)
}

test "planning again keeps the named pulls, and one that's only needed between the samples" {
  model = description.parse(dimpled_ball)
  named: List<Pull> = [pulls.candidates[1], pulls.candidates[0], Pull { bearing: 41, tilt: 6 }]
  expect mold.plan(model, samples.spread(model, 3), 3, named).pieces == named[..2]
  studied = examine(model, asking(3, 3, named)) else panic("it has a surface")
  expect studied.verdict() == :releases and studied.mold.pieces == named

  without = examine(model, asking(2, 3, named[..2])) else panic("it has a surface")
  expect without.verdict() == :locks and without.mold.pieces == named[..2]
}
