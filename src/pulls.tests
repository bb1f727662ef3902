import /test/words
import ./fixtures { Place, back, right, up }

test "a pull's words match its direction" {
  names = [
    "straight up", "straight down", "to the front", "to the back", "to the right", "to the left",
  ]
  for at, direction in [up, -up, -back, back, right, -right] {
    expect candidates[at].describe() == names[at]
    expect (candidates[at].direction() - direction).length() < 1e-12
  }

  expect Pull { bearing: 300, tilt: -15 }.describe()
    == "to the left, 30° toward the front, 15° down"
}

test "following the words of any pull, candidate or not, gives its direction" {
  for bearing in 0..360 {
    for tilt in -90..=90 {
      pull = Pull { bearing, tilt }
      expect (words.direction(pull.describe()) - pull.direction()).length() < 1e-12
    }
  }
}

test "no two candidates have the same words" {
  expect Set.of(candidates.map(pull => pull.describe())).size == 258
}

test "the candidates come in opposite pairs" {
  expect candidates.size == 258
  for pair in opposite_pairs() {
    expect (candidates[pair[0]].direction() + candidates[pair[1]].direction()).length() < 1e-12
  }
}

test "every direction is within 11 degrees of a candidate" (place: Place) {
  expect candidates.any(pull => pull.direction().dot(place.direction()) > 11.0.to_radians().cos())
}

test "each word names its own way, and up and down are opposites" {
  expect ["up", "down", "front", "back", "right", "left"].filter_map(parse) == candidates[..6]
  expect parse("down")?.opposite() == parse("up")
}

test "a bearing and a tilt are read just if both are in range" {
  for bearing in -2..=362 {
    is_bearing = 0 <= bearing <= 359
    expect parse("{bearing}").map(pull => (Int(pull.bearing), Int(pull.tilt)))
      == if is_bearing { some((bearing, 0)) } else { none }
    for tilt in -92..=92 {
      expect parse("{bearing}/{tilt}").map(pull => (Int(pull.bearing), Int(pull.tilt)))
        == if is_bearing and -89 <= tilt <= 89 { some((bearing, tilt)) } else { none }
    }
  }

  expect parse("030/-05") == Pull { bearing: 30, tilt: -5 }
}

test "a malformed entry isn't read" {
  for entry in [
    "", "/", "30/", "/20", "30/-", "30/--5", "30/20/10", "30.5", "30/2.5", "+30", "30/+20", "-0",
    "30°", " 30", "front ", "Front", "top", "front/20", "up/0", "1e2", "99999999999999999999",
    "0/-9223372036854775808",
  ] {
    expect parse(entry) is none
  }
}
