// mold-release MODEL PICTURE
//
// Reads a model, plans its mold, draws it, and says whether it will release.
import cli
import io
import system
import ./description
import ./findings { MinDraft }
import ./pulls { Pull }
import ./report
import ./samples { Detail }
import ./sheet
import ./study { Settings, Study }

type PieceCount = Int where 1 <= it <= 8  // The picture has this many colors.

// Plans a plaster mold for a pottery model. Exits with 0 if it releases, and 1 if it locks.
data Options {
  model: cli.File,         // the model's description
  picture: cli.File,       // the SVG file to write
  pieces: PieceCount = 4,  // the most pieces that the mold may have
  pulls: cli.AnyText?,     // start from these pulls, as in front,back,down or 37/20,217/-20
  draft: MinDraft = 2,     // mark walls that slope by fewer degrees than this
  detail: Detail = 80,     // samples across the model's longest side
}

Options is cli.Cli {
  model as "MODEL", picture as "PICTURE", pulls as "--pulls LIST"
}

// The codes 0 and 1 are kept for verdicts.
data Failure { exit_code: u8, message: Text } where exit_code >= 2

fn bad_input(message: Str) -> Failure { Failure { exit_code: 2, message } }
fn lost_output(message: Str) -> Failure { Failure { exit_code: 3, message } }

const pull_forms = "front, right, back, left, up, down, or a bearing from 0 to 359, which may be "
  + "followed by / and a tilt from -89 to 89"

fn named_pulls(options: Options) -> List<Pull> {
  claim if succeeds { result.size <= options.pieces }

  list = options.pulls?.text() else return []
  named = list.split(',').map(entry => {
    pulls.parse(entry) else fail bad_input("--pulls has \"{entry}\", but expected {pull_forms}")
  })

  if named.size > options.pieces {
    fail bad_input("--pulls has {named.size} entries, but --pieces allows only {options.pieces}")
  }

  named
}

fn settings_of(options: Options) -> Settings {
  claim if succeeds {
    result.max_pieces == options.pieces
      and identical(result.min_draft, options.draft)
      and result.detail == options.detail
      and result.named == named_pulls(options)
  }

  Settings {
    max_pieces: options.pieces,
    min_draft: options.draft,
    detail: options.detail,
    named: named_pulls(options),
  }
}

fn check_picture(options: Options) {
  (path, name) = (options.picture.path(), options.picture.text())
  is_model = io.is_same_file(options.model.path(), path) catch e { fail lost_output("{e}") }
  if is_model {
    fail bad_input("\"{name}\": the picture would overwrite the model")
  }

  found = io.stat(path) catch e { fail lost_output("{e}") }
  if found?.kind != :file { return }

  // A save follows links, so the name that counts is that of the file at their end.
  real_name = io.real_path(path) catch e { fail lost_output("{e}") }
  if not real_name.lower_ascii().ends_with(".svg") {
    fail bad_input("\"{name}\": the picture would overwrite a file whose name doesn't end in .svg")
  }
}

fn run(options: Options) -> Study {
  // The study is of the file and the options that were given.
  claim if succeeds {
    any io.read_text(path, _) returned text {
      path == options.model.path() and result.is_of(description.parse(text), settings_of(options))
    }
  }

  // A mold that locks has an undercut to list, and so a sample that no further piece could free.
  claim if succeeds and not result.frees_every_spot() { not result.findings.undercuts.is_empty() }

  // The report and the picture are both of that study.
  claim if succeeds { io.printed() == report.full_text(result).bytes }
  claim if succeeds {
    last io.save(path, picture, _) returned _
      and path == options.picture.path()
      and picture == sheet.render(options.model.text(), result).bytes
  }

  // Nothing is ever saved over the model.
  claim never uses files except [files.read, io.save]
  claim before io.save(path, _, _) { io.is_same_file(options.model.path(), path) returned false }

  // Nor over any ordinary file that isn't an SVG by its own name, whatever link leads to it.
  claim before io.save(path, _, _) {
    (last io.stat(looked_at) returned found and looked_at == path and found?.kind != :file)
      or (last io.real_path(link) returned name
        and link == path
        and name.lower_ascii().ends_with(".svg"))
  }

  settings = settings_of(options)
  text = io.read_text(options.model.path()) catch e { fail bad_input("{e}") }
  check_picture(options)
  model = description.parse(text) catch mistake { fail bad_input(mistake.message()) }
  examined = study.examine(model, settings) catch mistake { fail bad_input(mistake.message()) }
  studied = examined
    else fail bad_input("no surface was found: the model is all cut away, or needs more --detail")

  picture = sheet.render(options.model.text(), studied)

  // Planning may take minutes, in which a file of that name could have been made.
  check_picture(options)
  io.save(options.picture.path(), picture) catch e { fail lost_output("{e}") }
  io.write_stdout(report.full_text(studied)) catch e { fail lost_output("{e}") }
  for note in report.left_out(settings.named, studied.mold.pieces) {
    io.print_error("mold-release: {note}")
  }

  studied
}

fn main() -> u8 {
  claim before run(options) {
    any cli.read<Options>(_, _, _, _, _) returned given { identical(given, options) }
  }

  claim run.calls.size <= 1
  claim (result == 0) == any run(_) returned studied { studied.frees_every_spot() }
  claim (result == 1) == any run(_) returned studied { not studied.frees_every_spot() }

  options = cli.read<Options>("mold-release", reject_repeats: true) catch e { return cli.report(e) }
  studied = run(options) catch failure {
    return io.report(failure.exit_code, "mold-release: {system.unquoted_line(failure.message)}")
  }

  if studied.verdict() == :releases { 0 } else { 1 }
}
