// Reads the program's words as a potter would. It uses none of the program's code.
import vectors { vec3 }

pub type Vec3 = vectors.Vec3<F64>

fn axis(name: Str) -> Vec3 {
  match name {
    "right" => vec3(1.0, 0.0, 0.0)
    "left" => vec3(-1.0, 0.0, 0.0)
    "back" => vec3(0.0, 1.0, 0.0)
    "front" => vec3(0.0, -1.0, 0.0)
    "up" => vec3(0.0, 0.0, 1.0)
    "down" => vec3(0.0, 0.0, -1.0)
    else => panic("that isn't the name of a direction")
  }
}

// Follows words such as "to the left, 30° toward the front, 15° down", one turn at a time.
pub fn direction(pull: Str) -> Vec3 {
  parts = pull.split(',').map(part => part.words().list())
  var heading = axis(parts[0][parts[0].size - 1])
  for turn in parts[1..] {
    degrees = turn[0].strip_suffix("°")?.to_float() else panic("a turn begins with its angle")
    angle = degrees.to_radians()
    heading = heading * angle.cos() + axis(turn[turn.size - 1]) * angle.sin()
  }

  heading
}
