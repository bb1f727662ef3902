import /test/words
import ./fixtures { Place, back, right, up }

test "a pull's words match its direction" {
  names = [
    "straight up", "straight down", "to the front", "to the back", "to the right", "to the left",
  ]
  for at, direction in [up, -up, -back, back, right, -right] {
    expect candidates[at].describe() == names[at]
    expect (candidates[at].direction() - direction).length() < 1e-12
  }

  expect Pull { bearing: 300, tilt: -15 }.describe()
    == "to the left, 30° toward the front, 15° down"
}

test "following the words of any pull, candidate or not, gives its direction" {
  for bearing in 0..360 {
    for tilt in -90..=90 {
      pull = Pull { bearing, tilt }
      expect (words.direction(pull.describe()) - pull.direction()).length() < 1e-12
    }
  }
}

test "no two candidates have the same words" {
  expect Set.of(candidates.map(pull => pull.describe())).size == 258
}

test "the candidates come in opposite pairs" {
  expect candidates.size == 258
  for pair in opposite_pairs() {
    expect (candidates[pair[0]].direction() + candidates[pair[1]].direction()).length() < 1e-12
  }
}

test "every direction is within 11 degrees of a candidate" (place: Place) {
  expect candidates.any(pull => pull.direction().dot(place.direction()) > 11.0.to_radians().cos())
}
