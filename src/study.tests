import ./description
import ./report

const dimpled_ball = "sphere 0,0,0,20\ncut sphere 13,-15,2,1.5"

test "a dimple that only the views find still locks the mold" {
  model = description.parse(dimpled_ball)
  studied = Study(mold.plan(model, samples.spread(model, 3), 4), 2, 3)
  expect studied.verdict() == :locks_between_samples
  expect report.headline(studied).starts_with("The mold locks: with 2 pieces, a spot between")
}
