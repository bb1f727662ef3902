// The distance to a chain of balls, each joined smoothly to the next. Rays spend most of their time
// here, since a curve has dozens of links.
import vectors { vec2, vec3 }
import ./geometry { Ball, Vec3 }

// What a ball sweeps as it moves along `axis`, while its radius grows by `taper` per millimeter.
type Link { start: Ball, axis: Vec3, length: F64, taper: F64, lean: F64 }

fn Link.new(start: Ball, end: Ball) -> Link {
  span = end.center - start.center
  length = span.length()
  if length <= (end.radius - start.radius).abs() {
    outer = if start.radius > end.radius { start } else { end }
    return Link { start: outer, axis: vec3(0.0, 0.0, 1.0), length: 0, taper: 0, lean: 0 }
  }

  taper = (end.radius - start.radius) / length
  Link { start, axis: span / length, length, taper, lean: taper.asin().tan() }
}

fn Link.distance(self, point: Vec3) -> F64 {
  offset = point - @start.center
  along = offset.dot(@axis)
  across = (offset - @axis * along).length()

  // On a taper, the nearest ball isn't level with the point, but toward the thick end.
  nearest = (along + across * @lean).clamp(0, @length)
  vec2(along - nearest, across).length() - (@start.radius + @taper * nearest)
}

const links_per_run = 8

// Links that follow each other. `hull` encloses them all, so none of them is nearer than it is.
type Run { hull: Link, links: List<Link> }

fn Run.new(balls: [Ball]) -> Run {
  (first, last) = (balls[0], balls[balls.size - 1])
  chord = Link(first, last)
  var bulge = 0.0
  for ball in balls {
    bulge = max(bulge, chord.distance(ball.center) + ball.radius)
  }

  Run {
    hull: Link { ..chord, start: Ball { ..chord.start, radius: chord.start.radius + bulge } },
    links: List.filled_by(balls.size - 1, at => Link(balls[at], balls[at + 1])),
  }
}

fn Run.distance(self, point: Vec3) -> F64 {
  var nearest = F64.infinity()
  for link in @links {
    distance = link.distance(point)
    if distance < nearest { nearest = distance }
  }

  nearest
}

pub type Chain { runs: List<Run> }

// The stretches aren't joined to each other.
pub fn Chain.new(stretches: [List<Ball>]) -> Chain {
  var runs = List<Run>()
  for balls in stretches {
    for first in 0..balls.size - 1 by links_per_run {
      runs.push(Run(balls[first..].first_items(links_per_run + 1)))
    }
  }

  Chain { runs }
}

pub fn Chain.distance(self, point: Vec3) -> F64 {
  if @runs.is_empty() { return F64.infinity() }

  var likeliest = 0, nearest_hull = F64.infinity(), second_hull = F64.infinity()
  for at, run in @runs {
    distance = run.hull.distance(point)
    if distance < nearest_hull {
      likeliest = at
      second_hull = nearest_hull
      nearest_hull = distance
    } else if distance < second_hull {
      second_hull = distance
    }
  }

  var nearest = @runs[likeliest].distance(point)
  if nearest <= second_hull { return nearest }
  for at, run in @runs {
    if at != likeliest and run.hull.distance(point) < nearest {
      nearest = min(nearest, run.distance(point))
    }
  }

  nearest
}
