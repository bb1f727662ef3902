// Tests of blended cuts near the seams between turned shapes.
import vectors { vec3 }
import ./description
import ./solid { Solid }

fn is_clay(model: Solid, x: F64, z: F64) -> Bool { model.distance(vec3(x, 0.0, z)) < 0 }

test "a soft recess doesn't hollow out the seam above it" {
  cup = description.parse("turn 30,0 32,8\nturn 32,8 50,80\nblend 5\ncut turn 25,-10 21,4")
  for x in 0..=31 { expect is_clay(cup, F64(x), 8.01) }
}

test "a soft recess gets no groove where it crosses a seam" {
  cup = description.parse("turn 28,0 32,10\nturn 36,9.5 50,80\nblend 5\ncut turn 25,-10 18,16")

  // By hand, the recess's radius is 19.68 mm at this height.
  expect is_clay(cup, 19.7, 9.75) and not is_clay(cup, 19.66, 9.75)
}
