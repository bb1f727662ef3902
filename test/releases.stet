// Takes the built program at its word. This follows the pulls that a report names, on the
// reference's clay, from thousands of spots that the program didn't choose.
import exec
import io
import parallel
import random
import ./reference { Clay }
import ./trial
import ./words

const mug: Str = embed "../models/mug.txt"
const teapot: Str = embed "../models/teapot.txt"

const thumbed_jug = """
  turn 30,0 ~55,40 ~20,80 28,100
  blend 5
  tube 24,0,85,6 ~70,0,95,5 ~75,0,45,5 38,0,30,6
  cut sphere 48,0,97,6
  """

// Its handle is on a diagonal, so its pulls are too.
const turned_cup = """
  turn 18,0 ~36,20 26,60
  blend 4
  tube 15,15,48,5 ~45,45,56,4 ~45,45,14,4 16,16,14,5
  """

// Its bore needs a tilted pull.
const bored_bead = """
  sphere 0,0,0,20
  blend 3
  cut tube -20,0,-20,6 20,0,20,6
  """

const waisted_vase = "turn 20,0 ~19,50 20,100"

const tumbler = "turn 28,0 40,110\npour up 40,110"

// Its handle covers some of its mouth.
const basket = """
  turn 30,0 45,50
  tube -42,0,44,4 -30,0,80,4 30,0,80,4 42,0,44,4
  pour up 45,50
  """

const ball_on_a_stub = """
  sphere 0,0,0,30
  blend 4
  turn at 5,0,0 10,-20 12,-42
  pour down at 5,0,0 12,-42
  """

fn pulls_that_release(description: Str) -> List<Text> {
  io.save("model", description)
  program = Env.get("PROGRAM") else panic("stet test sets PROGRAM")
  report = exec.output(exec.any_program(program, ["model", "picture.svg", "--detail", "40"]))
  report.split_text("\n\n").list()[1].lines()[1..].map(row => row[1..].trim().cut_text("  ").0)
}

fn really_releases(name: Str, description: Str) -> Bool {
  (clay, pulls) = (Clay(description), pulls_that_release(description))
  directions = pulls.map(pull => words.direction(pull))
  var rng = random.new(1)
  spots = trial.random_spots(clay, 10_000, edit rng).filter(spot => not trial.is_open(clay, spot))
  ways_out = parallel.map(
    spots,
    spot => directions.map(direction => not trial.digs_in(clay, spot, direction)),
  )

  stuck = ways_out.count(ways => not ways.has(true))
  only_ways = ways_out.filter(ways => ways.count(is_free => is_free) == 1)
  sole = List.filled_by(pulls.size, piece => only_ways.count(ways => ways[piece]))
  Console.print("{name}: of {spots.size} spots, {stuck} are stuck, and {pulls} alone free {sole}")

  // Each piece has to be needed, which also shows that this trial can find a spot that's stuck.
  stuck == 0 and not sole.is_empty() and not sole.has(0)
}

fn main() -> u8 {
  outcomes = [
    really_releases("mug", mug),
    really_releases("teapot", teapot),
    really_releases("thumbed jug", thumbed_jug),
    really_releases("turned cup", turned_cup),
    really_releases("bored bead", bored_bead),
    really_releases("waisted vase", waisted_vase),
    really_releases("tumbler", tumbler),
    really_releases("basket", basket),
    really_releases("ball on a stub", ball_on_a_stub),
  ]
  if outcomes.has(false) { 1 } else { 0 }
}
