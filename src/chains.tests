import ./fixtures { Place, Radius }

test "skipping runs finds what trying every link does" (
  moves: [(Place, Radius); 30],
  place: Place,
) {
  var balls = List<Ball>(), center = vec3(-10.0, 0.0, 0.0)
  for (move, radius) in moves {
    center += vec3(1.0, 0.0, 0.0) + move.point() / 4.0
    balls.push(Ball { center, radius: F64(radius - 1) / 2 })
  }

  var nearest = F64.infinity()
  for at in 1..balls.size {
    nearest = min(nearest, Link(balls[at - 1], balls[at]).distance(place.point()))
    expect Chain([balls[..=at]]).distance(place.point()).is_near(nearest, 1e-9)
  }
}
