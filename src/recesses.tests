// Tests of blends near the mouth of a turned recess.
import vectors { vec3 }
import ./description
import ./solid { Solid }

const sunken_lid = "turn 36,0 45,14\ncut turn 28,8 34,14"

// By hand, its radius is 5.55 mm level with the rim.
const knob = "blend 6\ntube 0,0,10,6 0,0,26,4"

fn is_clay(model: Solid, x: F64, z: F64) -> Bool { model.distance(vec3(x, 0.0, z)) < 0 }

test "a sunken lid's knob has a fillet on the floor, and no collar at the rim" {
  lid = description.parse("{sunken_lid}\n{knob}")
  expect is_clay(lid, 7, 8.5)
  expect is_clay(lid, 5.5, 14) and not is_clay(lid, 5.6, 14)
}
