import random
import /test/reference { Clay }
import /test/trial
import ./description
import ./fixtures { Coordinate, Radius, Sketch, up }
import ./mold
import ./pulls { Pull, candidates }
import ./rays { Ray }
import ./samples

// Whether the highest spot over that place on the x axis is open.
fn is_open_at(text: Str, x: F64) -> Bool {
  model = description.parse(text)
  ray = Ray { origin: vec3(x, 0.0, 200.0), direction: -up }
  is_open(model, rays.first_spot(model, ray) else panic("the ray is aimed at the clay"))
}

test "an opening reaches to its radius, around its own axis" {
  drum = "turn 40,0 40,50\npour up at 10,0,20 15,30"
  expect is_open_at(drum, each(-5.0, 10.0, 25.0))
  expect not is_open_at(drum, each(-5.01, 25.01))
}

test "an opening reaches 2 mm above and below its height" {
  expect is_open_at("turn 40,0 40,50\npour up 40,{each(48, 50, 52)}", 7)
  expect not is_open_at("turn 40,0 40,50\npour up 40,{each(47.99, 52.01)}", 7)
}

test "an opening takes what faces within 45 degrees of its way" {
  x = each(-11.0, -10.0, 9.0, 10.5)
  expect is_open_at("turn 20,0 0,20\npour up 20,10", x)
  expect not is_open_at("turn 20,0 0,20.02\npour up 20,10", x)
  expect not is_open_at("turn 20,0 0,20\npour down 20,10", x)
}

// A spot is open if it's within the radius, within 2 mm of the height, faces within 45° of the way,
// and has a clear path that way. This works that out on the reference's clay, and leaves out near
// ties.
test "open spots agree with the reference, for a sketch" (
  sketch: Sketch,
  way: Way,
  shift: Coordinate,
  radius: Radius,
  height: Coordinate,
) {
  model =
    description.parse("{sketch.description()}pour {way.name} at {shift},1,2 {2 * radius},{height}")
  clay = Clay(sketch.description())
  outward = if way == :up { up } else { -up }
  for sample in samples.spread(model, 10) {
    point = sample.spot.point
    beyond = max(
      max(
        (point.x - F64(shift)).hypot(point.y - 1) - F64(2 * radius),
        (point.z - F64(2 + height)).abs() - 2,
      ),
      0.5.sqrt() - sample.spot.normal.dot(outward),
    )
    if is_open(model, sample.spot) {
      expect beyond < 0.001 and not trial.digs_in(clay.lean(), point, outward)
    } else {
      expect beyond > 0 or not trial.is_wide_open(clay, point, outward)
    }
  }
}

test "a sharp spot that's away from the rim is judged by its own facing" {
  clay =
    "sphere 0,0,0,7\ncut sphere 0,0,0,1\nturn at 0,0,3 2,-9 ~8,3 ~4,-5 0,0\nblend 4\nsphere 4,7,3,1"
  model = description.parse("{clay}\npour up at 0,1,2 8,0")
  for sample in samples.spread(model, 10) {
    if is_open(model, sample.spot) { expect sample.spot.normal.z > 0.707 }
  }
}

type Width = Int where 1 <= it <= 200
type Depth = Int where 3 <= it <= 200

// A cone or a drum, with its mouth at the end that faces `way`.
data Cup { way: Way, foot: Width, mouth: Width, depth: Depth, shift: Coordinate }

// A view only meets a sliver now and then, so these rays are aimed at the rim's very edge. Any pull
// that frees the wall there has to be enough.
fn Cup.expect_no_sliver(self, ray_count: Int, seed: Int) {
  (base, outward) = (vec3(F64(@shift), F64(-@shift), F64(@shift) / 10), @way.direction())
  (at, rim) = ("at {base.x},{base.y},{base.z}", "{@mouth},{F64(@depth) * outward.z}")
  model = description.parse("turn {at} {@foot},0 {rim}\npour {@way.name} {at} {rim}")
  away = Pull { bearing: 0, tilt: if @way == :up { -90 } else { 90 } }
  var rng = random.new(seed)
  for _ in 0..ray_count {
    around = Vec3.of(trial.random_direction(edit rng).xy().normalize_or_zero(), 0.0)
    wall = (around * F64(@depth) + outward * F64(@foot - @mouth)).normalize_or_zero()
    miss = trial.random_direction(edit rng) * model.tolerance() * 0.001.pow(rng.float())
    aim = base + around * F64(@mouth) + outward * F64(@depth) + miss
    direction = trial.random_direction(edit rng)
    for spot in rays.all_spots(model, Ray { origin: aim - direction * 1000.0, direction }) {
      if @mouth >= @foot { expect mold.fate_of(model, [away], spot) != :trapped }
      pull = candidates[rng.below(candidates.size)]
      if (spot.point - aim).length() < 3 * model.tolerance() and pull.direction().dot(wall) > 0.02 {
        expect mold.fate_of(model, [pull], spot) != :trapped
      }
    }
  }
}

test "a mouth that's named by its rim point leaves no sliver" (cup: Cup, seed: Int) {
  cup.expect_no_sliver(500, seed)
}

test "nor does a tumbler's, a drum's, or a shallow dish's that's pulled at a slant" {
  (foot, mouth, depth) = each((28, 40, 110), (30, 30, 80), (30, 100, 30), (30, 100, 8))
  Cup { way: each(Way.all), foot, mouth, depth, shift: 0 }.expect_no_sliver(10_000, 1)
}
