import ./description
import ./fixtures { origin }
import ./samples

const front = Pull { bearing: 0, tilt: 0 }
const frame = Ball { center: origin, radius: 25 }

// Each pixel is a millimeter wide.
fn front_view(text: Str) -> View {
  model = description.parse(text)
  View(mold.plan(model, samples.spread(model, 10), 2), Camera(frame, front), 50, 5)
}

fn pixel_at(x: Int, y: Int) -> Int { y * 50 + x }

test "no view is mirrored" {
  point = vec3(5.0, 10.0, 20.0)
  for (from, expected) in [
    (front, vec2(0.2, -0.8)),
    (Pull { bearing: 90, tilt: 0 }, vec2(0.4, -0.8)),
    (Pull { bearing: 0, tilt: 90 }, vec2(0.2, -0.4)),
  ] {
    expect (Camera(frame, from).project(point) - expected).length() < 1e-9
  }
}

test "a ball shows one dividing line, in a band that's barely sloped" {
  view = front_view("sphere 0,0,0,20")
  for y in 5..45 {
    pixel = view.pixels[pixel_at(25, y)] else panic("the ball fills these rows")
    expect pixel.fate == :piece(y / 25)
    expect pixel.is_barely_sloped == (23 <= y <= 26)
    expect view.parts(pixel_at(25, y), pixel_at(25, y + 1)) == (y == 24)
    expect view.stands_out(pixel_at(25, y), pixel_at(25, y + 1)) == (y == 44)
  }
}

test "a shape in front of another is outlined" {
  view = front_view("sphere 0,0,0,20\nsphere 0,-30,0,5")
  for x in 25..49 {
    expect view.stands_out(pixel_at(x, 25), pixel_at(x + 1, 25)) == (x == 29 or x == 44)
  }
}
