// What's drawn over a view: trapped samples that are out of sight, the undercuts' numbers, and
// a compass of the pulls.
import markup
import vectors { vec2 }
import ./drawing { coordinates, piece_colors, polyline }
import ./findings { Undercut }
import ./geometry { Vec2 }
import ./mold { Mold }
import ./pulls { Pull }
import ./rays
import ./report
import ./views { Camera }

// These show through the clay, since the worst undercuts can't be seen from any side.
pub fn hidden_samples(planned: Mold, camera: Camera, radius: F64) -> Html {
  var dots = Set<Text>()
  for sample in findings.trapped_samples(planned) {
    if rays.is_clear(planned.solid, sample.spot, camera.toward) { continue }

    // Snapping to a grid makes an even stipple, however many samples lie behind each other.
    place = (camera.project(sample.spot.point) * radius / dot_spacing).map(F64.round) * dot_spacing
    dots.add(dot(place))
  }

  drawing.path("hidden", dots.keys().join(""))
}

pub const dot_spacing = 4.0
pub fn dot(place: Vec2) -> Text { "M{coordinates(place)}h0" }

// Any more numbers than this would hide the model.
const max_labels = 6

pub fn undercut_labels(undercuts: [Undercut], camera: Camera, radius: F64) -> Html {
  var labels = List<Html>(), taken = List<Vec2>()
  for at, undercut in undercuts.first_items(max_labels) {
    target = camera.project(undercut.point) * radius
    place = label_place(target, taken)
    taken.push(place)
    labels.push(drawing.path("edge", polyline([target, place])))
    labels.push(badge(place, "{at + 1}", "#ffd9dc"))
  }

  "{labels}"
}

// A label goes outward from its target, and swings around it if another is in the way.
fn label_place(target: Vec2, taken: [Vec2]) -> Vec2 {
  var arm = (target.normalize() else vec2(1.0, 0.0)) * 24.0
  for _ in 0..10 {
    if taken.all(other => (target + arm - other).length() > 20) { break }
    arm = arm.rotate(vec2(0.8, 0.6))
  }

  target + arm
}

// A needle from the origin for each pull, with the nearest drawn last.
pub fn compass(pieces: [Pull], camera: Camera) -> Html {
  tips = pieces.map(pull => camera.flatten(pull.direction()) * 30.0)
  needles = drawing.path("edge", tips.map(tip => polyline([vec2(0.0, 0.0), tip])).join(""))
  var order = List.filled_by(pieces.size, piece => piece)
  order.sort_by(piece => pieces[piece].direction().dot(camera.toward))
  "{needles}{order.map(piece => piece_badge(tips[piece], piece))}"
}

pub fn piece_badge(place: Vec2, piece: Int) -> Html {
  badge(place, report.piece_name(piece), piece_colors[piece])
}

fn badge(place: Vec2, label: Str, color: Str) -> Html {
  """
    <g class='badge' transform='translate({coordinates(place)})'>
    <circle r='9' fill='{color}'/><text y='4'>{label}</text>
    </g>

    """
}
