// Tests that molds which start from the potter's own pulls really release.
import ./following { really_releases }

const footed_bowl = """
  turn 20,12 46,34 50,70
  pour up 50,70
  blend 5
  tube 25,0,22,8 32,0,4,5
  tube -12.5,21.65,22,8 -16,27.7,4,5
  tube -12.5,-21.65,22,8 -16,-27.7,4,5
  """

// Its pit points along none of the candidates.
const pitted_ball = """
  sphere 0,0,0,30
  cut tube 2.83,-3.75,1.71,7 19.79,-26.27,11.97,8
  """

const mug: Str = embed "../models/mug.txt"

fn main() -> u8 {
  outcomes = [
    really_releases("footed bowl", footed_bowl, ["--pulls", "30,150,270"]),
    really_releases("pitted ball", pitted_ball, ["--pulls", "37/20,217/-20"]),
    really_releases("mug", mug, ["--pulls", "back,front"]),
  ]
  if outcomes.has(false) { 1 } else { 0 }
}
