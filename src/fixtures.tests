// Models and helpers that several modules' tests share.
import vectors { vec2, vec3 }
import ./description
import ./geometry { Ball, Vec3 }
import ./shapes { Shape }
import ./solid { Action, Solid, Step }

pub const origin: Vec3 = vec3(0.0, 0.0, 0.0)
pub const up: Vec3 = vec3(0.0, 0.0, 1.0)
pub const right: Vec3 = vec3(1.0, 0.0, 0.0)
pub const back: Vec3 = vec3(0.0, 1.0, 0.0)

pub fn add(shape: Shape, blend: F64 = 0) -> Step { Step { action: :add, shape, blend } }
pub fn cut(shape: Shape) -> Step { Step { action: :cut, shape, blend: 0 } }
pub fn ball(center: Vec3, radius: F64) -> Shape { shapes.sphere(Ball { center, radius }) }

pub fn drum(radius: F64, bottom: F64, top: F64) -> Shape {
  shapes.turned(origin, [vec2(radius, bottom), vec2(radius, top)])
}

// A thin waist between two wide discs.
pub fn spool() -> Solid {
  Solid([add(drum(20, 0, 5)), add(drum(8, 5, 25)), add(drum(20, 25, 30))])
}

// A ball with a sealed bubble in it, which has a fifth of the whole surface.
pub fn hollow_ball() -> Solid { Solid([add(ball(origin, 20)), cut(ball(origin, 10))]) }

// Its waist needs two side pieces, and the hollow under its foot needs a third.
pub const goblet_text = "turn 12,5 12,0 20,0 20,8 8,15 20,30"
pub fn goblet() -> Solid { description.parse(goblet_text) }

// Whether there's clay at that place in the upright plane through the x axis.
pub fn is_clay(model: Solid, x: F64, z: F64) -> Bool { model.distance(vec3(x, 0.0, z)) < 0 }

// Generated models use small whole numbers, so that their shapes often touch or coincide.
pub type Coordinate = Int where -8 <= it <= 8
pub type Radius = Int where 1 <= it <= 6
pub type Blend = Int where 0 <= it <= 4
pub type Kind = sphere | tube | cone
pub data Place { x: Coordinate, y: Coordinate, z: Coordinate }
pub data Lump { action: Action, kind: Kind, from: Place, to: Place, radius: Radius, blend: Blend }

pub fn Place.point(self) -> Vec3 { vec3(F64(@x), F64(@y), F64(@z)) }
pub fn Place.direction(self) -> Vec3 { @point().normalize() else up }

fn Lump.step(self) -> Step {
  start = Ball { center: @from.point(), radius: F64(@radius) }
  shape = match @kind {
    :sphere => shapes.sphere(start)
    :tube => shapes.tube([start, Ball { center: @to.point(), radius: 2 }])
    :cone => shapes.turned(start.center, [vec2(start.radius, 0.0), vec2(3.0, F64(@to.z))])
  }

  Step { action: @action, shape, blend: F64(@blend) }
}

pub fn lumpy(lumps: [Lump; 3]) -> Solid {
  var steps: List<Step> = [add(ball(origin, 7))]
  for lump in lumps { steps.push(lump.step()) }
  Solid(steps)
}

// A sketch is a generated description, with bent tubes, and profiles that may double back.
pub data Bend { place: Place, radius: Radius, is_rounded: Bool }
pub data Stroke { action: Action, kind: Kind, blend: Blend, start: Bend, bends: [Bend; 3] }
pub data Sketch { strokes: [Stroke; 3] }

pub fn Sketch.description(self) -> Text {
  "sphere 0,0,0,7\n" + @strokes.map(stroke => stroke.lines()).join("")
}

fn Stroke.lines(self) -> Text {
  var bends = @bends
  bends[2].is_rounded = false  // An end has no corner to round.
  shape = match @kind {
    :sphere => "sphere {@start.ball()}"
    :tube => "tube {@start.ball()} {bends.map(bend => bend.mark() + bend.ball()).join(" ")}"
    :cone => {
      // It starts below its other points, so that it's never flat.
      profile = bends.map(bend => "{bend.mark()}{bend.place.x.abs()},{bend.place.z}").join(" ")
      "turn at {@start.place.coordinates()} {@start.radius},-9 {profile}"
    }
  }

  "blend {@blend}\n{if @action == :cut { "cut " } else { "" }}{shape}\n"
}

fn Place.coordinates(self) -> Text { "{@x},{@y},{@z}" }
fn Bend.ball(self) -> Text { "{@place.coordinates()},{@radius}" }

fn Bend.mark(self) -> Text {
  if @is_rounded { "~" } else { "" }
}
