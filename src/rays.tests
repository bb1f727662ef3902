import random
import /test/reference { Clay }
import /test/trial
import ./description
import ./fixtures {
  Lump, Place, Sketch, add, back, cut, drum, hollow_ball, lumpy, right, spool, up,
}

fn heights_along_axis(solid: Solid) -> List<F64> {
  all_spots(solid, Ray { origin: up * -50.0, direction: up }).map(spot => spot.point.z.round_to(2))
}

test "a ray finds every surface, with normals that face the air" {
  spots = all_spots(hollow_ball(), Ray { origin: up * -50.0, direction: up })
  expect heights_along_axis(hollow_ball()) == [-20.0, -10.0, 10.0, 20.0]
  expect spots.map(spot => spot.normal.z.round_to(3)) == [-1.0, 1.0, -1.0, 1.0]
}

test "flush faces leave no surface between them" {
  expect heights_along_axis(spool()) == [0.0, 30.0]
  expect heights_along_axis(Solid([add(drum(20, 0, 30)), cut(drum(15, 5, 30))])) == [0.0, 5.0]
}

test "a spool's waist pulls out sideways, but not past its discs" {
  ray = Ray { origin: vec3(50.0, 0.0, 15.0), direction: -right }
  waist = first_spot(spool(), ray) else panic("the ray is aimed at the waist")
  expect is_clear(spool(), waist, each(right, back, -back))
  expect not is_clear(spool(), waist, each(up, -up, -right))

  // The rim is 12 out and 10 up from here, which is 39.8 degrees.
  for (degrees, clears) in [(39.5, true), (40.1, false)] {
    angle = degrees.to_radians()
    expect is_clear(spool(), waist, right * angle.cos() + up * angle.sin()) == clears
  }
}

test "plaster slides along an upright wall, unless it has a lip of a twentieth of a millimeter" {
  ray = Ray { origin: vec3(50.0, 0.0, 10.0), direction: -right }
  plain = Solid([add(drum(20, 0, 100))])
  lipped = Solid([add(drum(20, 0, 100)), add(drum(20.05, 90, 90.05))])
  wall = first_spot(plain, ray) else panic("the ray is aimed at the wall")
  expect is_clear(plain, wall, up)
  expect not is_clear(lipped, wall, up)
  expect is_clear(lipped, wall, -up)
}

test "a path is clear just when a walk in tiny steps meets no clay" (
  lumps: [Lump; 3],
  aim: Place,
  heading: Place,
) {
  model = lumpy(lumps)
  step = model.tolerance() / 8
  for spot in all_spots(model, Ray {
    origin: aim.direction() * -40.0,
    direction: aim.direction(),
  }) {
    path = Ray { origin: spot.launch, direction: heading.direction() }
    var at = 0.0, closest = F64.infinity(), in_clay = 0.0, most_in_clay = 0.0
    while at < 60 {
      distance = model.distance(path.at(at))
      closest = min(closest, distance)
      in_clay = if distance < 0 { in_clay + step } else { 0.0 }
      most_in_clay = max(most_in_clay, in_clay)
      at += step
    }

    // Either walk can miss clay that's thinner than its own shortest step.
    if is_clear(model, spot, path.direction) {
      expect most_in_clay <= step
    } else {
      expect closest < step
    }
  }
}

test "spots and paths agree with the reference, from the surface itself" (
  sketch: Sketch,
  seed: Int,
) {
  (model, clay) = (description.parse(sketch.description()), Clay(sketch.description()))
  lean = clay.lean()
  var rng = random.new(seed)
  aim = trial.random_direction(edit rng)
  for spot in all_spots(model, Ray { origin: aim * -60.0, direction: aim }) {
    expect clay.distance(spot.point) < trial.allowance(clay) / 2
    expect lean.distance(spot.point) > -trial.allowance(clay) / 2
    for _ in 0..20 {
      pull = trial.random_direction(edit rng)
      if is_clear(model, spot, pull) {
        expect not trial.digs_in(lean, spot.point, pull)
      } else if spot.normal.dot(pull) > 0 {
        expect not trial.is_wide_open(clay, spot.point, pull)
      }
    }
  }
}

type Microns = Int where 1 <= it <= 40

// The ball is 100 mm wide, so its thinnest wall is 1/100,000 of it.
test "a thin wall is found, and no path leads through it" (wall: Microns, seed: Int) {
  inside = 50 - F64(wall) / 1000
  model = description.parse("sphere 0,0,0,50\ncut sphere 0,0,0,{inside}\nsphere 0,0,0,5")
  var rng = random.new(seed)
  aim = trial.random_direction(edit rng)
  spots = all_spots(model, Ray { origin: aim * -60.0, direction: aim })
  expect spots.map(spot => spot.normal.dot(aim).round()) == [-1.0, 1.0, -1.0, 1.0, -1.0, 1.0]
  for spot in spots[1..5] {
    for _ in 0..20 {
      expect not is_clear(model, spot, trial.random_direction(edit rng))
    }
  }
}

// It's 0.15 mm deep, and neither model is over 200 mm wide.
test "a knob's waist is seen, even after a wide blend or on a lid that's cut from a huge ball" {
  lines_above = each("blend 900", "sphere 0,0,-490,500\ncut turn 600,-1000 600,0")
  model = description.parse("{lines_above}\nturn 20,0 ~19.7,50 20,100")
  ray = Ray { origin: vec3(50.0, 0.0, 50.0), direction: -right }
  waist = first_spot(model, ray) else panic("the ray is aimed at the waist")
  expect not is_clear(model, waist, up)
}

// Plaster can't fill it, and paths along it would take minutes.
test "a hairline crack between stacked shapes is crossed like a seam" {
  gap = each(0.001, 0.01, 0.02)
  expect heights_along_axis(Solid([add(drum(90, 0, 10)), add(drum(90, 10 + gap, 30))]))
    == [0.0, 30.0]
}
