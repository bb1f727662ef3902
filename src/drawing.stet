// Draws one view as SVG: flat colors, layers of shadow over them, and then the marks.
import markup
import vectors { vec2 }
import ./contours { Line }
import ./geometry { Vec2 }
import ./views { Pixel, View }

// None of these is red, which is kept for what's trapped.
pub const piece_colors: [Str; 8] = [
  "#7db8e8", "#f5c863", "#8fd1a4", "#bda3e8", "#5fd0d0", "#d2b394", "#cfdc72", "#b4bcc6",
]

const shadow_layers = 24

// The drawing is centered on the origin, and its frame has this radius.
pub fn draw(view: View, piece_count: Int, radius: F64) -> Html {
  var layers = List<Html>()
  layers.push(path("clay", region(view, radius, _ => true)))
  for piece in 0..piece_count {
    outline = region(view, radius, pixel => pixel.fate == :piece(piece))
    if not outline.is_empty() {
      layers.push("<path fill='{piece_colors[piece]}' d='{outline}'/>\n")
    }
  }

  for layer in 1..=shadow_layers {
    level = F64(layer) / F64(shadow_layers + 1)
    layers.push(path("shadow", region(view, radius, pixel => pixel.light < level)))
  }

  layers.push(path("barely-sloped", region(view, radius, pixel => pixel.is_barely_sloped)))
  layers.push(opening(region(view, radius, pixel => pixel.fate == :open)))
  layers.push(path("trapped", region(view, radius, pixel => pixel.fate == :trapped)))
  layers.push(path("edge", borders(view, radius, (a, b) => view.stands_out(a, b))))
  layers.push(dividing_line(borders(view, radius, (a, b) => view.parts(a, b))))
  "{layers}"
}

// The classes are in style.svg and opening.svg.
pub fn path(class: Str, outline: Str) -> Html {
  if outline.is_empty() { "" } else { "<path class='{class}' d='{outline}'/>\n" }
}

pub fn dividing_line(outline: Str) -> Html { "{path("halo", outline)}{path("dividing", outline)}" }

pub fn opening(outline: Str) -> Html {
  "{path("open", outline)}{path("open-halo", outline)}{path("open-rim", outline)}"
}

fn region(view: View, radius: F64, includes: fn(Pixel) -> Bool) -> Text {
  mask = view.pixels.map(cell => cell is some(pixel) and includes(pixel))
  borders(view, radius, (a, b) => mask[a] and not mask[b])
}

fn borders(view: View, radius: F64, divides: fn(Int, Int) -> Bool) -> Text {
  scale = 2 * radius / F64(view.side)
  lines = contours.outline(view.side, divides)
  lines.map(line => polyline(line.map(point => point * scale - vec2(radius, radius)))).join("")
}

pub fn polyline(line: Line) -> Text { "M" + line.map(coordinates).join(" ") }
pub fn coordinates(point: Vec2) -> Text { "{point.x.to_fixed(1)},{point.y.to_fixed(1)}" }
