// Tests that molds with odd pulls, or with a pouring opening, really release.
import ./following { really_releases }

// Its handle is on a diagonal, so its pulls are too.
const turned_cup = """
  turn 18,0 ~36,20 26,60
  blend 4
  tube 15,15,48,5 ~45,45,56,4 ~45,45,14,4 16,16,14,5
  """

// Its bore needs a tilted pull.
const bored_bead = """
  sphere 0,0,0,20
  blend 3
  cut tube -20,0,-20,6 20,0,20,6
  """

const waisted_vase = "turn 20,0 ~19,50 20,100"

const tumbler = "turn 28,0 40,110\npour up 40,110"

// Its handle covers some of its mouth.
const basket = """
  turn 30,0 45,50
  tube -42,0,44,4 -30,0,80,4 30,0,80,4 42,0,44,4
  pour up 45,50
  """

const ball_on_a_stub = """
  sphere 0,0,0,30
  blend 4
  turn at 5,0,0 10,-20 12,-42
  pour down at 5,0,0 12,-42
  """

fn main() -> u8 {
  outcomes = [
    really_releases("turned cup", turned_cup),
    really_releases("bored bead", bored_bead),
    really_releases("waisted vase", waisted_vase),
    really_releases("tumbler", tumbler),
    really_releases("basket", basket),
    really_releases("ball on a stub", ball_on_a_stub),
  ]
  if outcomes.has(false) { 1 } else { 0 }
}
