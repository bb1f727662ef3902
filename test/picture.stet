// Reads the saved SVG back, so that tests can ask what lies where on the page.
import vectors { vec2 }

type Vec2 = vectors.Vec2<F64>

// `paint` is the path's class, or else its color.
pub data Figure { paint: Text, lines: List<List<Vec2>> }
pub data Badge { place: Vec2, color: Text, label: Text }
pub data Label { place: Vec2, text: Text }

// A view or the legend. Its places are all on the page, and each list is in the order of drawing.
pub data Group { figures: List<Figure> = [], badges: List<Badge> = [], labels: List<Label> = [] }

pub fn read_groups(svg: Str) -> List<Group> {
  var groups = List<Group>(), origins: List<Vec2> = [vec2(0.0, 0.0)], circle: Text? = none
  for element in svg.split('<') {
    (tag, some(text)) = element.cut('>') else continue
    (name, origin) = (tag.cut(' ').0, origins[origins.size - 1])
    if name == "g" {
      if origins.size == 1 { groups.push(Group {}) }
      origins.push(origin + read_place(between(tag, "translate(", ")") else "0,0"))
    }

    if name == "/g" { _ = origins.pop() }
    if origins.size == 1 { continue }
    edit group = groups[groups.size - 1]
    match name {
      "path" => group.figures.push(read_figure(tag, origin))
      "circle" => circle = between(tag, "fill='", "'")
      "text" => match circle.take() {
        some(color) => group.badges.push(Badge { place: origin, color, label: text })
        none => group.labels.push(Label { place: origin, text: text.replace("&lt;", "<") })
      }
      else => {}
    }
  }

  groups
}

fn read_figure(tag: Str, origin: Vec2) -> Figure {
  outline = between(tag, " d='M", "'") else panic("a path has an outline")
  Figure {
    paint: between(tag, "class='", "'") else between(tag, "fill='", "'") else "black",
    lines: outline.split('M').map(line => line.words().map(word => origin + read_place(word))),
  }
}

// Of a dot or a swatch, this reads only where it starts.
fn read_place(word: Str) -> Vec2 {
  [some(x), some(y)] =
    word.cut('h').0.split(',').map(number => number.to_float()) else panic("a place is two numbers")
  vec2(x, y)
}

fn between(tag: Str, start: Str, end: Str) -> Text? { (try tag.cut_text(start).1).cut_text(end).0 }

// SVG fills the places that an outline winds around.
fn Figure.covers(self, place: Vec2) -> Bool {
  var winding = 0
  for line in @lines {
    for at, from in line {
      to = line[(at + 1) % line.size]
      side = (to - from).cross(place - from)
      if from.y <= place.y < to.y and side > 0 { winding += 1 }
      if to.y <= place.y < from.y and side < 0 { winding -= 1 }
    }
  }

  winding != 0
}

// The last solid paint that was put there. Shadows and hatching let it show through.
pub fn Group.color_at(self, place: Vec2) -> Text {
  top = @figures.last_where(figure => {
    (figure.paint.starts_with("#") or figure.paint is "clay" | "open" | "trapped")
      and figure.covers(place)
  })

  top?.paint else "paper"
}

pub fn Group.is_hatched_at(self, place: Vec2) -> Bool {
  @figures.any(figure => figure.paint == "barely-sloped" and figure.covers(place))
}

pub fn Group.lines(self, paint: Str) -> List<List<Vec2>> {
  @figures.filter(figure => figure.paint == paint).flat_map(figure => figure.lines)
}

pub fn Group.points(self, paint: Str) -> List<Vec2> { @lines(paint).flat_map(line => line) }

pub fn Group.distance_to(self, paint: Str, place: Vec2) -> F64 {
  var nearest = F64.infinity()
  for line in @lines(paint) {
    for at, from in line {
      span = line[min(at + 1, line.size - 1)] - from
      along = (place - from).dot(span.normalize_or_zero()).clamp(0, span.length())
      nearest = min(nearest, (from + span.normalize_or_zero() * along - place).length())
    }
  }

  nearest
}
