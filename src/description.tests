import random
import vectors { vec2 }
import /test/reference { Clay }
import ./fixtures { Bend, Sketch, Stroke, add, ball, origin }
import ./samples

const every_part = """
  # A comment
  turn 20,0 30,40   # another

  blend 2.5
  tube 0,0,0,3  0,-9,1,2
  turn at 1,2,3 5,0 0,8
  cut sphere 0,0,0,4
  """

test "each line becomes a step, with the blend that's in force" {
  handle = [Ball { center: origin, radius: 3 }, Ball { center: vec3(0.0, -9.0, 1.0), radius: 2 }]
  expect parse(every_part) == Solid([
    add(shapes.turned(origin, [vec2(20.0, 0.0), vec2(30.0, 40.0)])),
    add(shapes.tube(handle), blend: 2.5),
    add(shapes.turned(vec3(1.0, 2.0, 3.0), [vec2(5.0, 0.0), vec2(0.0, 8.0)]), blend: 2.5),
    Step { action: :cut, shape: ball(origin, 4), blend: 2.5 },
  ])
}

test "a ~ rounds a corner of a profile or a tube" {
  corner = vec3(19.0, 0.0, 1.0)
  expect parse("turn 0,0 20,0 20,20").distance(corner) < 0
  expect parse("turn 0,0 ~20,0 20,20").distance(corner) > 0
  expect parse("tube 0,0,0,2 20,0,0,2 20,0,20,2").distance(corner) < 0
  expect parse("tube 0,0,0,2 ~20,0,0,2 20,0,20,2").distance(corner) > 0
}

test "a file from a Windows editor reads the same" {
  expect parse("\u{feff}" + every_part.replace("\n", "\r\n")) == parse(every_part)
}

test "a mistake is reported with its line" {
  cases: List<(Str, Problem)> = [
    ("cube 1", :unknown_word),
    ("sphere 0,0,0", :bad_sphere),
    ("sphere 0,0,0,nan", :bad_sphere),
    ("sphere 0,0,0,1 0,0,0,1", :bad_sphere),
    ("sphere 0,0,0,0", :too_thin),
    ("sphere -100001,0,0,1", :too_large),
    ("tube 0,0,0,1", :bad_tube),
    ("tube 0,0,0,1 0,0,5", :bad_tube),
    ("turn 5,0", :bad_turn),
    ("turn at 0,0 5,0 5,5", :bad_turn),
    ("turn ~30,0 40,80", :rounded_end),
    ("turn at 1,2,3 0,0 ~30,0 ~30,50", :rounded_end),
    ("tube ~0,0,0,1 ~0,0,5,1 5,0,5,1", :rounded_end),
    ("tube 0,0,0,1 ~0,0,5,1", :rounded_end),
    ("cut turn 30,0 ~40,80", :rounded_end),
    ("cut tube ~0,0,0,1 0,0,5,1", :rounded_end),
    ("turn 5,0 -1,5", :negative_radius),
    ("turn 5,0 9,0", :flat_profile),
    ("turn 0,0 0,9", :flat_profile),
    ("tube 0,0,0,0.01 1000,0,0,0.01", :too_fine),
    ("turn 500,0 500,0.5", :too_fine),
    ("turn 0,0 50,50 50,50.01 0,0.01", :too_fine),
    ("turn 30,0 40,50 30,0", :too_fine),
    ("blend -1", :bad_blend),
    ("pour", :bad_opening),
    ("pour up", :bad_opening),
    ("pour 40,110", :bad_opening),
    ("pour left 40,110", :bad_opening),
    ("pour up 40", :bad_opening),
    ("pour up 40,110,0", :bad_opening),
    ("pour up ~40,110", :bad_opening),
    ("pour up nan,110", :bad_opening),
    ("pour up 28,0 40,110", :bad_opening),
    ("pour up at 1,2,3", :bad_opening),
    ("pour up at 1,2 40,110", :bad_opening),
    ("pour at 1,2,3 up 40,110", :bad_opening),
    ("pour up 0.009,110", :too_thin),
    ("pour down -40,110", :too_thin),
    ("pour up 100001,110", :too_large),
    ("pour up 40,-100001", :too_large),
    ("pour up at 0,100001,0 40,110", :too_large),
    ("cut pour up 40,110", :bad_cut),
    ("cut blend 1", :bad_cut),
    ("cut sphere 0,0,0,1", :nothing_to_cut),
  ]
  for (line, expected) in cases {
    _ = parse("# First\n{line}") catch mistake {
      expect mistake == Mistake { line_number: 2, problem: expected }
      continue
    }

    panic("a bad line was accepted")
  }

  expect parse(each("blend 3", "pour up 40,110")) fails Mistake { problem: :no_shapes, .. }
}

test "openings may be on any lines, and leave the samples where they were" {
  model = parse("pour down 0.01,-4\n{every_part}\npour down at 1,2,3 100000,8 # A note")
  expect model.openings == [
    Opening { line_number: 1, way: :down, center: vec3(0.0, 0.0, -4.0), radius: 0.01 },
    Opening { line_number: 9, way: :down, center: vec3(1.0, 2.0, 11.0), radius: 100_000 },
  ]
  expect samples.spread(model, 10) == samples.spread(parse(every_part), 10)
}

test "an opening can't face the other way from an earlier one" {
  (first, second) = each(("up", "down"), ("down", "up"))
  expect parse("pour {first} 40,110\nturn 28,0 40,110\n\npour {second} 28,0") fails Mistake {
    line_number: some(4),
    problem: :opposite_opening,
  }
}

test "a turned wall is refused just if it's under a thousandth of the model's size" {
  expect parse("turn 20,0 20,100 19.89,100 19.89,0.11") succeeds
  expect parse("turn 20,0 20,100 19.91,100 19.91,0.09") fails Mistake { problem: :too_fine, .. }
  expect parse(each("turn 0.055,0 0.055,100", "turn 50,0 50,0.11")) succeeds
}

test "a damaged description is read or refused" (position: u16, new_byte: u8?) {
  var input = concat([every_part, "\npour up at 1,2,3 5,8"])
  index = Int(position) % input.size
  if new_byte is some(byte) { input[index] = byte } else { input.truncate(index) }
  _ = parse(input.utf8_lossy()) catch _ { return }
}

// The most that the program's distance is outside the reference's range, around the model.
fn worst_error(text: Str, seed: Int = 0) -> F64 {
  (model, clay, lean) = (parse(text), Clay(text), Clay(text).lean())
  around = model.bounds.grown(2)
  var rng = random.new(seed), worst = 0.0
  for _ in 0..500 {
    point = around.low + around.sides().times(vec3(rng.float(), rng.float(), rng.float()))
    distance = model.distance(point)
    worst = max(worst, max(clay.distance(point) - distance, distance - lean.distance(point)))
  }

  worst
}

// No shape in a sketch is over 28 mm long.
test "the clay is where the description puts it" (sketch: Sketch, seed: Int) {
  expect worst_error(sketch.description(), seed) <= 28.0 / 4000
}

// Where curves graze each other, the slightest sag moves the tip of their crack a long way. So
// these profiles are straight, and curves have examples.
test "the clay is where the description puts it, if profiles cross on one axis" (
  sketch: Sketch,
  seed: Int,
) {
  var stacked = sketch
  for edit stroke in stacked.strokes[..2] {
    stroke = Stroke { ..stroke, action: :add, kind: :cone }
    (stroke.start.place.x, stroke.start.place.y) = (6, -2)
    for edit bend in stroke.bends { bend.is_rounded = false }
  }

  stacked.strokes[1].blend = 0
  stacked.strokes[2] = Stroke { ..sketch.strokes[2], action: :cut, blend: 4 }
  expect worst_error(stacked.description(), seed) <= 28.0 / 4000
}

test "a profile may pass through a slit in another on its axis" {
  (slit, crossing) = ("turn 3,-1 1,7 1,2 1,10", "turn 1,-7 6,6 3,-5 8,3")
  expect worst_error("{slit}\n{crossing}\nblend 4\ncut sphere 0,0,-7,2") <= 28.0 / 4000
}

test "curves may cross on one axis" {
  (foot, belly) = ("turn 9,3 ~10,-2 ~16,-2 12,12", "turn at 0,0,4 0,0 ~24,0 18,24")
  expect worst_error("{foot}\n{belly}\nblend 4\ncut sphere 0,0,0,8") <= 28.0 / 4000
}

test "a gentle curve isn't straightened" {
  text = each(
    "turn 20,0 ~19,50 20,100",
    "tube 0,0,9,9 ~0,0,50,8 0,0,91,9",
    "tube 0,0,9,9 ~1,0,50,9 0,0,91,9",
  )
  expect worst_error(text) <= 100.0 / 4000
}

test "both arms of a hairpin are surfaces" {
  (text, point) = ("turn 1,-9 7,8 ~6,-8 7,1", vec3(6.517, 0.0, -2.17))
  expect parse(text).distance(point).abs() < 0.005 and Clay(text).distance(point).abs() < 0.005
}

test "a comment ends at a lone carriage return" {
  expect parse("sphere 0,0,0,20 # ball\rcut sphere 0,0,0,10\r").distance(origin) == 10
}

table LineEnd | text: Str {
  unix        | "\n"
  windows     | "\r\n"
  old_mac     | "\r"
  soft_return | "\u{2028}"
  paragraph   | "\u{2029}"
}

fn with_ends(lines: [Str], ends: [LineEnd; 4]) -> Text {
  List.filled_by(lines.size, at => "{lines[at]} # a note{ends[at % 4].text}").join("")
}

test "each line that an editor shows is read, and counted" (ends: [LineEnd; 4]) {
  lines = every_part.lines()
  expect parse(with_ends(lines, ends)) == parse(every_part)
  expect parse(with_ends(lines + ["cube"], ends)) fails Mistake { line_number: some(8), .. }
}
