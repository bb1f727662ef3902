// Takes the built program at its word. This follows the pulls that a report names, on the
// reference's clay, from thousands of spots that the program didn't choose.
import exec
import io
import parallel
import random
import ./reference { Clay }
import ./trial
import ./words

fn pulls_that_release(description: Str, options: [Text]) -> List<Text> {
  io.save("model", description)
  program = Env.get("PROGRAM") else panic("stet test sets PROGRAM")
  var args: List<Text> = ["model", "picture.svg", "--detail", "40"]
  args.extend(options)
  report = exec.output(exec.any_program(program, args))
  report.split_text("\n\n").list()[1].lines()[1..].map(row => row[1..].trim().cut_text("  ").0)
}

pub fn really_releases(name: Str, description: Str, options: [Text] = []) -> Bool {
  (clay, pulls) = (Clay(description), pulls_that_release(description, options))
  directions = pulls.map(pull => words.direction(pull))
  var rng = random.new(1)
  spots = trial.random_spots(clay, 10_000, edit rng).filter(spot => not trial.is_open(clay, spot))
  ways_out = parallel.map(
    spots,
    spot => directions.map(direction => not trial.digs_in(clay, spot, direction)),
  )

  stuck = ways_out.count(ways => not ways.has(true))
  only_ways = ways_out.filter(ways => ways.count(is_free => is_free) == 1)
  sole = List.filled_by(pulls.size, piece => only_ways.count(ways => ways[piece]))
  Console.print("{name}: of {spots.size} spots, {stuck} are stuck, and {pulls} alone free {sole}")

  // Each piece has to be needed, which also shows that this trial can find a spot that's stuck.
  stuck == 0 and not sole.is_empty() and not sole.has(0)
}
