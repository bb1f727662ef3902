// Reads the potter's description of a model, which has a shape, blend or opening on each line.
import vectors { vec3, vec4 }
import ./curves { Corner, Point }
import ./geometry { Ball }
import ./openings { Opening, Way }
import ./shapes { Shape }
import ./solid { Solid, Step }

// Within these lengths, a ray's smallest step is never lost to rounding.
const min_size = 0.01
const max_length = 100_000.0

pub table Problem  | message: Str {
  unknown_word     | "expected sphere, tube, turn, cut, blend or pour"
  bad_sphere       | "a sphere is written: sphere X,Y,Z,RADIUS"
  bad_tube         | "a tube is written: tube X,Y,Z,RADIUS X,Y,Z,RADIUS ..."
  bad_turn         | "a turned profile is written: turn [at X,Y,Z] RADIUS,HEIGHT RADIUS,HEIGHT ..."
  bad_blend        | "a blend is written: blend WIDTH, with a width of 0 or more"
  bad_cut          | "expected sphere, tube or turn after cut"
  bad_opening      | "an opening is written: pour up|down [at X,Y,Z] RADIUS,HEIGHT"
  opposite_opening | "this opening faces the other way from an earlier one, so the slip would run out"
  nothing_open     | "this opening has no open sample of its own: check its height, or try more --detail"
  rounded_end      | "an end has no corner to round, so the first and last points can't have a ~"
  too_large        | "a length can't be over 100,000 mm"
  too_thin         | "a radius has to be at least 0.01 mm"
  negative_radius  | "a profile's radius can't be negative"
  flat_profile     | "a profile needs a radius and a height of at least 0.01 mm"
  too_fine         | "this shape is too fine to check: it's under a thousandth of the model's size"
  nothing_to_cut   | "there's no clay to cut yet"
  no_shapes        | "the model has no shapes"
}

pub data Mistake { line_number: Int?, problem: Problem }

pub fn Mistake.message(self) -> Text {
  if @line_number is some(number) { "line {number}: {@problem.message}" } else { @problem.message }
}

pub fn parse(text: Str) -> Solid {
  var steps = List<Step>(), line_numbers = List<Int>(), openings = List<Opening>(), blend = 0.0
  for index, line in lines_of(text) {
    (content, _) = line.cut('#')
    words = content.words().list()
    read_line(words, index + 1, edit steps, edit openings, edit blend) catch problem {
      fail Mistake { line_number: index + 1, problem }
    }

    line_numbers.grow_to(steps.size, index + 1)
  }

  if steps.is_empty() { fail Mistake { line_number: none, problem: :no_shapes } }
  model = Solid(steps, openings)

  // Paths start just off the clay, so they could slip past the overhangs of such a shape.
  if steps.find_where(step => step.shape.is_thinner_than(4 * model.tolerance())) is some(at) {
    fail Mistake { line_number: line_numbers[at], problem: :too_fine }
  }

  model
}

// Splits at each line ending that an editor may write, or a comment would hide the lines below it.
fn lines_of(text: Str) -> List<Text> {
  var plain: Text = text
  for ending in ["\r\n", "\r", "\u{2028}", "\u{2029}"] { plain = plain.replace(ending, "\n") }
  plain.lines().map(line => "{line}")
}

fn read_line(
  words: [Str],
  line_number: Int,
  edit steps: List<Step>,
  edit openings: List<Opening>,
  edit blend: F64,
) {
  match words {
    [] => {}
    ["blend", ..] => blend = parse_blend(words[1..])
    ["pour", ..] => {
      opening = parse_opening(words[1..], line_number)
      if openings.any(earlier => earlier.way != opening.way) { fail Problem.opposite_opening }
      openings.push(opening)
    }
    ["cut", ..] => {
      shape = parse_shape(words[1..]) else fail Problem.bad_cut
      if steps.is_empty() { fail Problem.nothing_to_cut }
      steps.push(Step { action: :cut, shape, blend })
    }
    else => {
      shape = parse_shape(words) else fail Problem.unknown_word
      steps.push(Step { action: :add, shape, blend })
    }
  }
}

fn parse_blend(words: [Str]) -> F64 {
  [word] = words else fail Problem.bad_blend
  some([width]) = parse_lengths(word) else fail Problem.bad_blend
  if width < 0 { fail Problem.bad_blend }
  width
}

fn parse_opening(words: [Str], line_number: Int) -> Opening {
  (facing, base, rim) = match words {
    [facing, "at", base, rim] => (facing, base, rim)
    [facing, rim] => (facing, "0,0,0", rim)
    else => fail Problem.bad_opening
  }

  way = Way.from_name(facing) else fail Problem.bad_opening
  some([x, y, z]) = parse_lengths(base) else fail Problem.bad_opening
  some([radius, height]) = parse_lengths(rim) else fail Problem.bad_opening
  if radius < min_size { fail Problem.too_thin }
  Opening { line_number, way, center: vec3(x, y, z + height), radius }
}

// Returns none if the first word isn't the name of a shape.
fn parse_shape(words: [Str]) -> Shape? {
  match words {
    ["sphere", ..] => parse_sphere(words[1..])
    ["tube", ..] => parse_tube(words[1..])
    ["turn", "at", base, ..] => parse_turn(base, words[3..])
    ["turn", ..] => parse_turn("0,0,0", words[1..])
    else => none
  }
}

fn parse_sphere(words: [Str]) -> Shape {
  [word] = words else fail Problem.bad_sphere
  shapes.sphere(to_ball(parse_ball(word) else fail Problem.bad_sphere))
}

fn parse_tube(words: [Str]) -> Shape {
  path = parse_path(words, parse_ball) else fail Problem.bad_tube
  shapes.tube(path.map(to_ball))
}

fn parse_turn(base: Str, words: [Str]) -> Shape {
  some([x, y, z]) = parse_lengths(base) else fail Problem.bad_turn
  path = parse_path(words, parse_profile_point) else fail Problem.bad_turn
  shape = shapes.turned(vec3(x, y, z), path.map(point => point.xy()))
  sides = shape.bounds.sides()
  if sides.x < 2 * min_size or sides.z < min_size { fail Problem.flat_profile }
  shape
}

// Reads two or more points. A ~ in front of one rounds that corner.
fn parse_path(words: [Str], parse_point: fn(Str) -> Point? fails Problem) -> List<Point>? {
  if words.size < 2 { return none }
  var corners = List<Corner>()
  for word in words {
    point = try parse_point(word.trim_prefix("~"))
    corners.push(Corner { point, is_rounded: word.starts_with("~") })
  }

  if corners[0].is_rounded or corners[corners.size - 1].is_rounded { fail Problem.rounded_end }
  curves.flatten(corners)
}

fn parse_ball(word: Str) -> Point? {
  [x, y, z, radius] = try parse_lengths(word) else return none
  if radius < min_size { fail Problem.too_thin }
  vec4(x, y, z, radius)
}

fn to_ball(point: Point) -> Ball { Ball { center: point.xyz(), radius: point.w } }

fn parse_profile_point(word: Str) -> Point? {
  [radius, height] = try parse_lengths(word) else return none
  if radius < 0 { fail Problem.negative_radius }
  vec4(radius, height, 0.0, 0.0)
}

// Returns none unless the word is numbers with commas between them.
fn parse_lengths(word: Str) -> List<F64>? {
  var lengths = List<F64>()
  for part in word.split(',') {
    length = try part.to_float()
    if length.abs() > max_length { fail Problem.too_large }
    lengths.push(length)
  }

  lengths
}
