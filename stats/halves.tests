import random

test "any 40 values can be counted, however they tie" (seed: Int) {
  var rng = random.new(seed)
  tie_chance = rng.float().powi(3)
  before = rng.between(1, 20)
  stops = List.filled_by(39, i => i + 1).filter(_ => not rng.chance(tie_chance)) + [40]
  expect plan_split(Interleavings { sizes: Counts { before, after: 40 - before }, stops })
    is not none
}

fn untied(before: Size, after: Size) -> Interleavings {
  Interleavings.untied(Counts { before, after })
}

expect plan_split(untied(20, 20)) == 20
expect plan_split(untied(21, 21)) is none
expect plan_split(untied(3, 150)) is not none

// Without ties, adding up `before` at every stop gives Wilcoxon's rank sum, counted from the top.
test "rank sums have their known share, 3996 of the 184756 ways to deal 10 and 10" {
  found = share_adding_up_to(untied(10, 10), 132.0, (seen, _) => F64(seen.before))
  expect found == Probability { value: 3996.0 / 184756.0, method: :exact }
}
