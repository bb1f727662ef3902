// All that's worked out about a model: its mold, the views of it, and the verdict.
import ./description { Mistake }
import ./findings { Findings, MinDraft }
import ./mold { Mold }
import ./openings
import ./pulls { Bearing, Pull, Tilt }
import ./samples { Detail, Sample }
import ./solid { Solid }
import ./views { Camera, View }

pub table Viewpoint | caption: Str              | bearing: Bearing | tilt: Tilt {
  front_right       | "front right, from above" | 40               | 25
  back_left         | "back left, from above"   | 220              | 25
  top               | "top"                     | 0                | 90
  front_left        | "front left, from below"  | 310              | -25
  back_right        | "back right, from below"  | 130              | -25
  bottom            | "bottom"                  | 0                | -90
}

pub fn Viewpoint.pull(self) -> Pull { Pull { bearing: @bearing, tilt: @tilt } }

// What the potter asked for. `named` is her own pulls, if she gave any.
pub data Settings { max_pieces: Size, min_draft: MinDraft, detail: Detail, named: List<Pull> = [] }
  where named.size <= max_pieces

pub type Study {
  pub readonly mold: Mold,
  pub readonly findings: Findings,
  pub readonly views: List<View>,
}
  // With nothing to look at, any mold would seem to release.
  claim not @mold.samples.is_empty()
  claim every view in @views { view.side > 60 }

  // There's a view from each Viewpoint, in order.
  claim @views.size == Viewpoint.all.size
  claim every at, viewpoint in Viewpoint.all {
    identical(@views[at].camera.toward, viewpoint.pull().direction())
  }

  claim @findings.is_of(@mold)
  claim every view in @views { view.is_of(@mold, @findings.min_draft) }

// After this many new plans, the program builds on the pulls that it has. Starting afresh may find
// fewer pieces, but may also keep finding others that trap some other speck.
const max_fresh_replans = 4

spec fn can_pour(model: Solid, surface: [Sample]) -> Bool {
  every at in 0..model.openings.size { openings.has_open_sample(model, at, surface) }
}

// It's the study that was asked for. Planning again may add samples, but never loses one.
pub spec fn Study.is_of(self, model: Solid, settings: Settings) -> Bool {
  grid = samples.spread(model, settings.detail)
  identical(@mold.solid, model)
    and @mold.keeps_to(settings.max_pieces, settings.named)
    and @mold.honors(settings.max_pieces, settings.named)
    and identical(@findings.min_draft, settings.min_draft)
    and identical(@mold.samples.first_items(grid.size), grid[..])
    and can_pour(model, grid)
}

// Returns none if the samples find no surface, which would otherwise count as releasing.
pub fn examine(model: Solid, settings: Settings) -> Study? {
  spec grid = samples.spread(model, settings.detail)
  claim fails == (not grid.is_empty() and not can_pour(model, grid))
  claim if succeeds { (result is none) == grid.is_empty() }
  claim if succeeds and result is some(studied) { studied.is_of(model, settings) }

  claim if succeeds and result is some(studied) {
    studied.frees_every_spot() == studied.findings.undercuts.is_empty()
  }

  Settings { max_pieces, named, .. } = settings
  var surface = samples.spread(model, settings.detail)
  if surface.is_empty() { return none }
  for at, opening in model.openings {
    if not openings.has_open_sample(model, at, surface) {
      fail Mistake { line_number: opening.line_number, problem: :nothing_open }
    }
  }

  var studied = Study(mold.plan(model, surface, max_pieces, named), settings)

  // A plan may only seem to work because its undercut fell between samples. Sample that too.
  // This ends, since a mold that comes up a second time traps a sample.
  var replans = 0
  while studied.verdict() == :locks and studied.findings.undercuts.is_empty() {
    invariant identical(studied.mold.solid, model) and identical(studied.mold.samples, surface)
    invariant studied.mold.keeps_to(max_pieces, named) and studied.mold.honors(max_pieces, named)

    for view in studied.views { surface.append(view.trapped_samples()) }

    // The potter's own pulls are always the start, since one that was left out may now be needed.
    planned = if named.is_empty() and replans >= max_fresh_replans {
      studied.mold.built_on(surface, max_pieces)
    } else {
      mold.plan(model, surface, max_pieces, named)
    }

    studied = Study(planned, settings)
    replans += 1
  }

  studied
}

fn Study.new(planned: Mold, settings: Settings) -> Study {
  proved require not planned.samples.is_empty()
  claim identical(result.mold, planned) and identical(result.findings.min_draft, settings.min_draft)

  Settings { min_draft, detail, .. } = settings
  spacing = samples.spacing(planned.solid, detail)

  // Beyond 900 pixels, the lines look no smoother.
  side = min(60 + 6 * detail, 900)
  findings = Findings(planned, spacing, min_draft)
  views = Viewpoint.all.map(viewpoint => {
    View(planned, Camera.fitted(planned, viewpoint.pull(), spacing), side, min_draft)
  })

  // This carries View.new's claim through the `map`, for Study's last claim.
  prove every view in views { view.is_of(planned, min_draft) }
  Study { mold: planned, findings, views }
}

pub type Verdict = releases | locks

// Each sample, and each spot that any view's rays meet, is open or has a way out with a piece.
pub spec fn Study.frees_every_spot(self) -> Bool {
  (every sample in @mold.samples { @mold.lets_go_of(sample.spot) }) and every view in @views {
    every at in 0..view.side * view.side {
      if view.camera.spot_at(@mold.solid, view.side, at) is some(spot) { @mold.lets_go_of(spot) }
    }
  }
}

pub fn Study.verdict(self) -> Verdict {
  claim if (any fate in @mold.fates { fate == :trapped }) { result == :locks }
  claim (result == :releases) == @frees_every_spot()

  // The mold is never said to release if the picture has any red.
  claim if result == :releases {
    every view in @views {
      every pixel in view.pixels { pixel?.fate != :trapped }
    }
  }

  if @mold.fates.has(:trapped) { return :locks }

  // The views are finer than the samples, so they may find an undercut that lies between them.
  shows_red = @views.any(view => view.pixels.any(pixel => pixel?.fate == :trapped))
  if shows_red { :locks } else { :releases }
}
