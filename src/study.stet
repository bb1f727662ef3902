// All that's worked out about a model: its mold, the views of it, and the verdict.
import ./description { Mistake }
import ./findings { Findings, MinDraft }
import ./mold { Mold }
import ./openings
import ./pulls { Bearing, Pull, Tilt }
import ./samples { Detail, Sample }
import ./solid { Solid }
import ./views { Camera, View }

pub table Viewpoint | caption: Str              | bearing: Bearing | tilt: Tilt {
  front_right       | "front right, from above" | 40               | 25
  back_left         | "back left, from above"   | 220              | 25
  top               | "top"                     | 0                | 90
  front_left        | "front left, from below"  | 310              | -25
  back_right        | "back right, from below"  | 130              | -25
  bottom            | "bottom"                  | 0                | -90
}

pub fn Viewpoint.pull(self) -> Pull { Pull { bearing: @bearing, tilt: @tilt } }

// What the potter asked for. `named` is her own pulls, if she gave any.
pub data Settings { max_pieces: Size, min_draft: MinDraft, detail: Detail, named: List<Pull> = [] }
  where named.size <= max_pieces

pub type Study {
  pub readonly mold: Mold,
  pub readonly findings: Findings,
  pub readonly views: List<View>,
}
  // With nothing to look at, any mold would seem to release.
  claim not @mold.samples.is_empty()
  claim every view in @views { view.side > 60 }

  // There's a view from each Viewpoint, in order.
  claim @views.size == Viewpoint.all.size
  claim every at, viewpoint in Viewpoint.all {
    identical(@views[at].camera.toward, viewpoint.pull().direction())
  }

  claim @findings.is_of(@mold)
  claim every view in @views { view.is_of(@mold, @findings.min_draft) }

spec fn can_pour(model: Solid, surface: [Sample]) -> Bool {
  every at in 0..model.openings.size { openings.has_open_sample(model, at, surface) }
}

spec fn obeys(planned: Mold, settings: Settings) -> Bool {
  planned.keeps_to(settings.max_pieces, settings.named)
    and planned.honors(settings.max_pieces, settings.named)
}

// Planning again may add samples to the grid, but never loses one.
spec fn Study.is_planned_for(self, model: Solid, grid: [Sample], settings: Settings) -> Bool {
  identical(@mold.solid, model)
    and obeys(@mold, settings)
    and identical(@findings.min_draft, settings.min_draft)
    and identical(@mold.samples.first_items(grid.size), grid)
}

// It's the study that was asked for.
pub spec fn Study.is_of(self, model: Solid, settings: Settings) -> Bool {
  grid = samples.spread(model, settings.detail)
  @is_planned_for(model, grid, settings) and can_pour(model, grid)
}

// Returns none if the samples find no surface, which would otherwise count as releasing.
pub fn examine(model: Solid, settings: Settings) -> Study? {
  spec grid = samples.spread(model, settings.detail)
  claim fails == (not grid.is_empty() and not can_pour(model, grid))
  claim if succeeds { (result is none) == grid.is_empty() }
  claim if succeeds and result is some(studied) { studied.is_of(model, settings) }
  claim if succeeds and result is some(studied) {
    studied.frees_every_spot() == studied.findings.undercuts.is_empty()
  }

  surface = samples.spread(model, settings.detail)
  if surface.is_empty() { return none }
  check_openings(model, surface)
  plan_until_settled(model, surface, settings)
}

// Refuses the first opening that has no open sample of its own.
fn check_openings(model: Solid, grid: [Sample]) {
  claim succeeds == can_pour(model, grid)

  for at, opening in model.openings {
    if not openings.has_open_sample(model, at, grid) {
      fail Mistake { line_number: opening.line_number, problem: :nothing_open }
    }
  }
}

// A mold may only seem to work because an undercut fell between its samples. If a view finds one,
// its trapped spots become samples too, and the mold is planned again.
//
// This ends, because samples are only ever added. Once a set of pulls has been through the loop,
// the spots that it trapped are samples. So a later plan with the same pulls traps a sample, which
// ends the loop. Every other plan uses up a new set of pulls, and there are only so many of those.
fn plan_until_settled(model: Solid, take surface: List<Sample>, settings: Settings) -> Study {
  proved require not surface.is_empty()
  claim result.is_planned_for(model, old surface, settings)
  claim not result.traps_only_between_samples()

  first = mold.plan(model, surface, settings.max_pieces, settings.named)
  var studied = Study(first, settings), replans = 0
  while studied.traps_only_between_samples() {
    invariant studied.is_planned_for(model, old surface, settings)
    invariant identical(studied.mold.samples, surface)

    for view in studied.views { surface.append(view.trapped_samples()) }
    studied = studied.planned_again(surface, settings, replans)
    replans += 1
  }

  studied
}

// After this many new plans, the program builds on the pulls that it has. Starting afresh may find
// fewer pieces, but may also keep finding others that trap some other speck.
const max_fresh_replans = 4

// `surface` is this study's samples, followed by new ones.
fn Study.planned_again(self, surface: [Sample], settings: Settings, replans: Int) -> Study {
  proved require obeys(@mold, settings)
  proved require identical(surface.first_items(@mold.samples.size), @mold.samples[..])
  claim result.is_planned_for(@mold.solid, surface, settings)
  claim identical(result.mold.samples[..], surface)

  // The potter's own pulls are always the start, since one that was left out may now be needed.
  planned = if settings.named.is_empty() and replans >= max_fresh_replans {
    @mold.built_on(surface, settings.max_pieces)
  } else {
    mold.plan(@mold.solid, surface, settings.max_pieces, settings.named)
  }

  Study(planned, settings)
}

fn Study.new(planned: Mold, settings: Settings) -> Study {
  proved require not planned.samples.is_empty()
  claim identical(result.mold, planned) and identical(result.findings.min_draft, settings.min_draft)

  Settings { min_draft, detail, .. } = settings
  spacing = samples.spacing(planned.solid, detail)

  // Beyond 900 pixels, the lines look no smoother.
  side = min(60 + 6 * detail, 900)
  findings = Findings(planned, spacing, min_draft)
  views = Viewpoint.all.map(viewpoint => {
    View(planned, Camera.fitted(planned, viewpoint.pull(), spacing), side, min_draft)
  })

  // This carries View.new's claim through the `map`, for Study's last claim.
  prove every view in views { view.is_of(planned, min_draft) }
  Study { mold: planned, findings, views }
}

pub type Verdict = releases | locks

// Each sample, and each spot that any view's rays meet, is open or has a way out with a piece.
pub spec fn Study.frees_every_spot(self) -> Bool {
  (every sample in @mold.samples { @mold.lets_go_of(sample.spot) }) and every view in @views {
    every at in 0..view.side * view.side {
      if view.camera.spot_at(@mold.solid, view.side, at) is some(spot) { @mold.lets_go_of(spot) }
    }
  }
}

pub fn Study.verdict(self) -> Verdict {
  claim (result == :releases) == @frees_every_spot()

  // The mold is never said to release if the picture has any red.
  claim if result == :releases {
    every view in @views {
      every pixel in view.pixels { pixel?.fate != :trapped }
    }
  }

  if @traps_a_sample() or @shows_red() { :locks } else { :releases }
}

// The views are finer than the samples, so they may find an undercut that lies between them.
fn Study.traps_only_between_samples(self) -> Bool { not @traps_a_sample() and @shows_red() }

fn Study.traps_a_sample(self) -> Bool { @mold.fates.has(:trapped) }

fn Study.shows_red(self) -> Bool {
  @views.any(view => view.pixels.any(pixel => pixel?.fate == :trapped))
}
