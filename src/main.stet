// mold-release MODEL
//
// Reads a model, plans its mold, and says whether that will release.
import cli
import io
import system
import ./description
import ./findings { Findings, MinDraft }
import ./mold
import ./report
import ./samples { Detail }

type PieceCount = Int where 1 <= it <= 8

// Plans a plaster mold for a pottery model. Exits with 0 if it releases, and 1 if it locks.
data Options {
  model: cli.File,
  pieces: PieceCount = 4,  // the most pieces that the mold may have
  draft: MinDraft = 2,     // mark walls that slope by fewer degrees than this
  detail: Detail = 80,     // samples across the model's longest side
}

Options is cli.Cli { model as "MODEL" }

data Failure { exit_code: u8, message: Text }

fn bad_input(message: Str) -> Failure { Failure { exit_code: 2, message } }
fn lost_output(message: Str) -> Failure { Failure { exit_code: 3, message } }

// Returns whether the mold releases.
fn run(options: Options) -> Bool {
  text = io.read_text(options.model.path()) catch e { fail bad_input("{e}") }
  solid = description.parse(text) catch mistake { fail bad_input(mistake.message()) }
  surface = samples.spread(solid, options.detail)
  if surface.is_empty() {
    fail bad_input("no surface was found: the model is all cut away, or needs more --detail")
  }

  planned = mold.plan(solid, surface, options.pieces)
  found = Findings(planned, samples.spacing(solid, options.detail), options.draft)
  io.write_stdout(report.full_text(found)) catch e { fail lost_output("{e}") }
  found.undercuts.is_empty()
}

fn main() -> u8 {
  options = cli.read<Options>("mold-release") catch e { return cli.report(e) }
  releases = run(options) catch failure {
    return io.report(failure.exit_code, "mold-release: {system.unquoted_line(failure.message)}")
  }

  if releases { 0 } else { 1 }
}
