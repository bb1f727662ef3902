// Looks at the mold from one direction. Each pixel's spot is judged by the same rule as a sample,
// so the borders between pieces are as sharp as the picture, whatever the samples' spacing.
import parallel
import vectors { vec2, vec3 }
import ./findings { MinDraft }
import ./geometry { Ball, Bounds, Vec2, Vec3 }
import ./mold { Fate, Mold }
import ./pulls { Pull }
import ./rays { Ray, Spot }
import ./samples { Sample }
import ./solid { Solid }

// A camera without perspective. `toward` points from the model to the viewer.
pub data Camera { frame: Ball, right: Vec3, up: Vec3, toward: Vec3 }

pub fn Camera.new(frame: Ball, from: Pull) -> Camera {
  around = F64(from.bearing).to_radians()
  right = vec3(around.cos(), around.sin(), 0.0)
  Camera { frame, right, up: from.direction().cross(right), toward: from.direction() }
}

// How an offset looks on the page, where y goes down.
pub fn Camera.flatten(self, offset: Vec3) -> Vec2 { vec2(offset.dot(@right), -offset.dot(@up)) }

// The frame spans -1 to 1 each way.
pub fn Camera.project(self, point: Vec3) -> Vec2 { @flatten(point - @frame.center) / @frame.radius }

// The camera that just takes in the samples, with a margin for the surface between them.
pub fn Camera.fitted(planned: Mold, from: Pull, margin: F64) -> Camera {
  plain = Camera(Ball { center: vec3(0.0, 0.0, 0.0), radius: 1 }, from)
  seen = Bounds.around(planned.samples.map(sample => {
    Vec3.of(plain.flatten(sample.spot.point), sample.spot.point.dot(plain.toward))
  }))

  middle = seen.center()
  center = plain.right * middle.x - plain.up * middle.y + plain.toward * middle.z
  Camera(Ball { center, radius: seen.sides().xy().max_abs_component() / 2 + margin }, from)
}

// The spot that's seen in one pixel of a square picture.
pub fn Camera.spot_at(self, solid: Solid, side: Int, pixel: Int) -> Spot? {
  // The outermost pixels stay empty, so that every region has a closed outline.
  (x, y) = (pixel % side, pixel / side)
  if min(x, y) == 0 or max(x, y) == side - 1 { return none }
  place = vec2(F64(2 * x + 1 - side), F64(2 * y + 1 - side)) / F64(side)
  aim = @frame.center + (@right * place.x - @up * place.y) * @frame.radius
  eye = aim + @toward * solid.bounds.sides().length()
  rays.first_spot(solid, Ray { origin: eye, direction: -@toward })
}

// `light` goes from 0 to 1.
pub data Pixel { spot: Spot, fate: Fate, is_barely_sloped: Bool, light: F64 }

// The pixels are a square, row by row, and are none where there's no clay.
pub data View { camera: Camera, side: Int, pixels: List<Pixel?> }

// The pixel has its true fate in this mold, and is hatched by the draft for its own piece's pull.
pub spec fn Pixel.is_of(self, planned: Mold, min_draft: MinDraft) -> Bool {
  mold.is_true_fate(planned.solid, planned.pieces, @spot, @fate)
    and @is_barely_sloped
      == (@fate is :piece(at) and findings.is_barely_sloped(@spot, planned.pieces[at], min_draft))
}

// Each pixel shows just the spot that its ray meets, so none that's trapped is left blank.
pub spec fn View.is_of(self, planned: Mold, min_draft: MinDraft) -> Bool {
  @pixels.size == @side * @side and every at, cell in @pixels {
    identical(cell?.spot, @camera.spot_at(planned.solid, @side, at))
      and if cell is some(pixel) { pixel.is_of(planned, min_draft) }
  }
}

pub fn View.new(planned: Mold, camera: Camera, side: Int, min_draft: MinDraft) -> View {
  claim identical(result.camera, camera) and result.side == side
  claim result.is_of(planned, min_draft)

  pixels = parallel.filled_by(side * side, at => {
    camera.spot_at(planned.solid, side, at).map(spot => look(planned, camera, spot, min_draft))
  })

  View { camera, side, pixels }
}

fn look(planned: Mold, camera: Camera, spot: Spot, min_draft: MinDraft) -> Pixel {
  claim identical(result.spot, spot) and result.is_of(planned, min_draft)

  fate = mold.fate_of(planned.solid, planned.pieces, spot)
  is_barely_sloped =
    fate is :piece(at) and findings.is_barely_sloped(spot, planned.pieces[at], min_draft)

  // The lamp is over the viewer's left shoulder, and its light wraps around to the far side.
  lamp = (camera.toward * 6.0 + camera.up * 3.0 - camera.right * 2.0) / 7.0
  Pixel { spot, fate, is_barely_sloped, light: ((1 + spot.normal.dot(lamp)) / 2).powi(3) }
}

// A sample for each trapped pixel.
pub fn View.trapped_samples(self) -> List<Sample> {
  @pixels.filter_map(cell => {
    pixel = try cell
    if pixel.fate != :trapped { return none }
    Sample { spot: pixel.spot, area: @pixel_size().powi(2) }
  })
}

fn View.pixel_size(self) -> F64 { 2 * @camera.frame.radius / F64(@side) }

// Whether pixel a is on an edge that stands in front of its neighbor b.
pub fn View.stands_out(self, a: Int, b: Int) -> Bool {
  near = @pixels[a] else return false
  far = @pixels[b] else return true
  gap = near.spot.point - far.spot.point

  // A steep slope also has a gap in depth, but there the gap lies along the surface.
  gap.dot(@camera.toward) > 4 * @pixel_size() and gap.dot(far.spot.normal) > 2 * @pixel_size()
}

// Whether a dividing line runs between two neighbors. It's true for only one order of the two.
pub fn View.parts(self, a: Int, b: Int) -> Bool {
  some(:piece(first)) = @pixels[a]?.fate else return false
  some(:piece(second)) = @pixels[b]?.fate else return false
  first < second and not @stands_out(a, b) and not @stands_out(b, a)
}
