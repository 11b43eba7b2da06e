test "an unmarked voyage is practice only if it can't have earned the title on record" {
  steps: List<Progress> = [:at_sea, :arrived, :judged(:hero), :judged(:lucky_fool)]
  expect steps.map(progress => counts(false, :hero, progress)) == [true, false, false, true]
  expect not steps.any(progress => counts(false, none, progress))
}
