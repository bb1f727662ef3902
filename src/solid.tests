import random
import /test/reference { Clay }
import /test/trial
import ./description
import ./fixtures { Lump, Place, Sketch, add, ball, hollow_ball, lumpy, origin, right }

test "a blend fills the gap between two shapes" {
  (left_ball, right_ball) = (ball(right * -11.0, 10), ball(right * 11.0, 10))
  expect Solid([add(left_ball), add(right_ball)]).distance(origin) == 1
  expect Solid([add(left_ball), add(right_ball, blend: 8)]).distance(origin) == -1
}

test "a cut removes clay" {
  expect hollow_ball().distance(origin) == 10
  expect hollow_ball().distance(right * 12.0) == -2
}

test "distance changes no faster than the point moves" (lumps: [Lump; 3], a: Place, b: Place) {
  model = lumpy(lumps)
  move = b.point() / 8.0
  expect (model.distance(a.point()) - model.distance(a.point() + move)).abs()
    <= move.length() + 1e-9
}

test "the bounds allow for blends that swell the clay" {
  shape = ball(origin, 10)
  model = Solid([add(shape), add(shape, blend: 8), add(shape, blend: 8)])
  expect model.bounds.high.x == 13.125
  expect model.distance(right * 13.125) == 0
}

fn Step.apply_anywhere(self, point: Vec3, distance: F64) -> F64 {
  sign = if @action == :add { 1.0 } else { -1.0 }
  sign * smooth_min(sign * distance, @shape.distance(point), @blend)
}

test "skipping far shapes changes no distance" (lumps: [Lump; 3], place: Place) {
  model = lumpy(lumps)
  point = place.point()
  var plain = F64.infinity(), for_blends = F64.infinity()
  for at, step in model.steps {
    before = replace(edit for_blends, step.apply_anywhere(point, for_blends))
    if model.long_cuts[at] is some(long_cut) {
      for_blends = long_cut.apply(point, before, for_blends)
    }

    plain = if step.action == :add {
      min(plain, for_blends)
    } else {
      step.apply_anywhere(point, plain)
    }
  }

  expect model.distance(point).is_near(plain, 1e-9)
}

test "the bounds hold all of the reference's clay" (sketch: Sketch, seed: Int) {
  (model, clay) = (description.parse(sketch.description()), Clay(sketch.description()).lean())
  var rng = random.new(seed)
  for spot in trial.random_spots(clay, 50, edit rng) {
    expect model.bounds.distance(spot) < trial.allowance(clay)
  }
}

type Length = Int where 1 <= it <= 1000

fn is_sized_as(text: Str, size: F64) -> Bool {
  size - 1e-6 <= description.parse(text).bounds.longest_side() <= 1.1 * size
}

test "a model's size is that of the clay that's left" (radius: Length, extra: Length) {
  (width, far) = (F64(2 * radius), radius + 10 * extra)

  // A blend with nothing to join, and one that's too narrow to join anything.
  expect is_sized_as("blend {10 * extra}\nsphere 0,0,0,{radius}", width)
  expect is_sized_as(
    "blend {radius}\nsphere {-radius},0,0,{width / 4}\nsphere {radius},0,0,{width / 4}",
    1.5 * width,
  )

  // A dome that's sliced off a ball, and a ball that's left over from a large one.
  huge = 5 * radius
  dome = "sphere 0,0,{-4 * radius},{huge}\ncut turn {2 * huge},{-2 * huge} {2 * huge},0"
  expect is_sized_as(dome, 3 * width)
  expect is_sized_as("sphere 0,0,0,{far}\ncut sphere 0,0,0,{2 * far}\nsphere 0,0,0,{radius}", width)
}
