// The key below the views: a row for each piece on the left, and for each mark on the right.
import markup
import vectors { vec2 }
import ./drawing
import ./findings { Findings }
import ./marks
import ./report { area_text }

const row_height = 26
const swatch = "M-14,-8h28v16h-28z"

data Entry { symbol: Html, text: Text }
pub data Legend { drawn: Html, height: Int }

pub fn Legend.new(found: Findings) -> Legend {
  (left, right) = (piece_entries(found), mark_entries(found))
  Legend {
    drawn: "{column(left, 40)}{column(right, 900)}",
    height: row_height * max(left.size, right.size),
  }
}

fn piece_entries(found: Findings) -> List<Entry> {
  List.filled_by(found.shares.size, piece => {
    share = found.shares[piece]
    areas = "takes {area_text(share.area)}, and alone frees {area_text(share.sole)}"
    Entry {
      symbol: marks.piece_badge(vec2(0.0, 0.0), piece),
      text: "Pulls {share.pull.describe()}: {areas}",
    }
  })
}

fn mark_entries(found: Findings) -> List<Entry> {
  dots =
    List.filled_by(21, at => marks.dot(vec2(F64(at % 7 - 3), F64(at / 7 - 1)) * marks.dot_spacing))
  var entries: List<Entry> = [
    Entry { symbol: drawing.dividing_line("M-14,0h28"), text: "Dividing line" },
    Entry {
      symbol: drawing.path("barely-sloped", swatch),
      text: "Barely sloped: under {found.min_draft}° of draft",
    },
    Entry { symbol: drawing.path("trapped", swatch), text: "Trapped" },
    Entry { symbol: drawing.path("hidden", dots.join("")), text: "Trapped, and out of sight" },
  ]
  if not found.opening_areas.is_empty() {
    entries.push(Entry { symbol: drawing.opening(swatch), text: "Pouring opening" })
  }

  entries
}

fn column(entries: [Entry], x: Int) -> Html {
  var rows = List<Html>()
  for row, entry in entries {
    rows.push("""
      <g transform='translate({x},{row * row_height})'>
      {entry.symbol}<text x='24' y='5'>{entry.text}</text>
      </g>

      """)
  }

  "{rows}"
}
