// Puts the findings into words.
import unicode
import ./findings { Findings, OpeningArea }
import ./geometry { Vec3 }
import ./pulls { Pull }
import ./study { Study }

pub fn piece_name(piece: Int) -> Text { "{Char(u8(65 + piece))}" }

// The words that a report has to begin with.
pub spec fn true_first_words(studied: Study) -> Str {
  if studied.frees_every_spot() { "The mold releases" } else { "The mold locks" }
}

pub fn headline(studied: Study) -> Text {
  claim result.starts_with(true_first_words(studied))

  found = studied.findings
  pieces = found.shares.size.with_noun("piece", "pieces")
  places = found.undercuts.size.with_noun("undercut", "undercuts")
  match studied.verdict() {
    :releases => "The mold releases in {pieces}."
    :locks =>
      "The mold locks: with {pieces}, {area_text(found.trapped_area())} is trapped in {places}."
  }
}

pub fn full_text(studied: Study) -> Text {
  claim result.starts_with(true_first_words(studied))
  claim studied.findings.undercuts.is_empty() or result.ends_with(undercut_table(studied.findings))

  found = studied.findings
  openings = if found.opening_areas.is_empty() { "" } else { "\n{opening_table(found)}" }
  undercuts = if found.undercuts.is_empty() { "" } else { "\n{undercut_table(found)}" }
  "{headline(studied)}\n\n{piece_table(found)}{openings}{undercuts}"
}

fn piece_table(found: Findings) -> Text {
  var rows: List<List<Text>> = [
    ["Piece", "Pull", "Takes", "Only it frees", "Under {found.min_draft}° draft"],
  ]
  for piece, share in found.shares {
    rows.push([
      piece_name(piece),
      share.pull.describe(),
      area_text(share.area),
      area_text(share.sole),
      area_text(share.barely_sloped),
    ])
  }

  unicode.format_table(rows, [:left, :left, :right, :right, :right])
}

fn opening_table(found: Findings) -> Text {
  var rows: List<List<Text>> = [["Opening", "Faces", "Open", "Covered"]]
  for OpeningArea { opening, open, covered } in found.opening_areas {
    rows.push(["line {opening.line_number}", opening.way.name, area_text(open), area_text(covered)])
  }

  unicode.format_table(rows, [:left, :left, :right, :right])
}

fn undercut_table(found: Findings) -> Text {
  var rows: List<List<Text>> = [["Undercut", "Area", "Near x,y,z"]]
  for at, undercut in found.undercuts {
    rows.push(["{at + 1}", area_text(undercut.area), point_text(undercut.point)])
  }

  unicode.format_table(rows, [:left, :right])
}

// A line for each of the potter's own pulls that isn't a piece. Of two alike, the first is kept.
pub fn left_out(named: [Pull], pieces: [Pull]) -> List<Text> {
  var notes = List<Text>()
  for at, pull in named {
    if pieces.has(pull) and not named[..at].has(pull) { continue }
    entry = "entry {at + 1} of --pulls ({pull.describe()})"
    notes.push("{entry} is left out, since it frees nothing that the mold's pieces can't")
  }

  notes
}

// A tiny area can still lock a mold, so it's never rounded to nothing.
pub fn area_text(area: F64) -> Text {
  if 0 < area < 1 { "<1 mm²" } else { "{whole(area).with_commas()} mm²" }
}

fn point_text(point: Vec3) -> Text { "{whole(point.x)},{whole(point.y)},{whole(point.z)}" }

fn whole(x: F64) -> Int {
  x.round().to_int() else panic("a model's lengths are limited")
}

expect [0.0, 0.2, 1234.5].map(area_text) == ["0 mm²", "<1 mm²", "1,235 mm²"]
