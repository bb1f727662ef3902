// mold-release MODEL PICTURE
//
// Reads a model, plans its mold, draws it, and says whether it will release.
import cli
import io
import system
import ./description
import ./findings { Findings, MinDraft }
import ./mold
import ./report
import ./samples { Detail }
import ./sheet
import ./solid { Solid }

type PieceCount = Int where 1 <= it <= 8

// Plans a plaster mold for a pottery model. Exits with 0 if it releases, and 1 if it locks.
data Options {
  model: cli.File,         // the model's description
  picture: cli.File,       // the SVG file to write
  pieces: PieceCount = 4,  // the most pieces that the mold may have
  draft: MinDraft = 2,     // mark walls that slope by fewer degrees than this
  detail: Detail = 80,     // samples across the model's longest side
}

Options is cli.Cli { model as "MODEL", picture as "PICTURE" }

data Failure { exit_code: u8, message: Text }

fn bad_input(message: Str) -> Failure { Failure { exit_code: 2, message } }
fn lost_output(message: Str) -> Failure { Failure { exit_code: 3, message } }

fn read_model(options: Options) -> Solid {
  text = io.read_text(options.model.path()) catch e { fail bad_input("{e}") }
  is_overwritten = io.is_same_file(options.model.path(), options.picture.path()) catch e {
    fail lost_output("{e}")
  }

  if is_overwritten { fail bad_input("the picture would overwrite the model") }
  description.parse(text) catch mistake { fail bad_input(mistake.message()) }
}

// Returns whether the mold releases.
fn run(options: Options) -> Bool {
  model = read_model(options)
  surface = samples.spread(model, options.detail)
  if surface.is_empty() {
    fail bad_input("no surface was found: the model is all cut away, or needs more --detail")
  }

  spacing = samples.spacing(model, options.detail)
  planned = mold.plan(model, surface, options.pieces)
  found = Findings(planned, spacing, options.draft)
  picture = sheet.render(options.model.text(), planned, found, options.detail)
  io.save(options.picture.path(), picture) catch e { fail lost_output("{e}") }
  io.write_stdout(report.full_text(found)) catch e { fail lost_output("{e}") }
  found.undercuts.is_empty()
}

fn main() -> u8 {
  options = cli.read<Options>("mold-release") catch e { return cli.report(e) }
  releases = run(options) catch failure {
    return io.report(failure.exit_code, "mold-release: {system.unquoted_line(failure.message)}")
  }

  if releases { 0 } else { 1 }
}
