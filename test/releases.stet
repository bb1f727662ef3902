// Tests that the molds of three bellied pots with handles really release.
import ./following { really_releases }

const mug: Str = embed "../models/mug.txt"
const teapot: Str = embed "../models/teapot.txt"

const thumbed_jug = """
  turn 30,0 ~55,40 ~20,80 28,100
  blend 5
  tube 24,0,85,6 ~70,0,95,5 ~75,0,45,5 38,0,30,6
  cut sphere 48,0,97,6
  """

fn main() -> u8 {
  outcomes = [
    really_releases("mug", mug),
    really_releases("teapot", teapot),
    really_releases("thumbed jug", thumbed_jug),
  ]
  if outcomes.has(false) { 1 } else { 0 }
}
