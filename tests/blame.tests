// The reasons that a report gives for timeouts, held to what would have happened had those requests
// been left to finish.

import random
import twosample { Budget, Timeout, check_release }
import ./check_helpers { no_use, reasons, too_few, too_many }
import ./draw_helpers { Grain, ModestSize, any_budget, any_sample }

// Some ways in which the requests could have finished: all at the timeout, all a little or far
// beyond it, or each at a time of its own.
fn finishes(edit rng: random.Rng, values: [F64], limit: F64) -> List<List<F64>> {
  alike = [0.0, 3.0, 1e9].map(more => values.map(ms => if ms < limit { ms } else { limit + more }))
  alike + [values.map(ms => if ms < limit { ms } else { limit + F64(rng.below(100)) })]
}

fn expect_exact_blame(seed: Int, size: ModestSize, other: ModestSize, grain: Grain, level: F64) {
  var rng = random.new(seed)
  (before, after) = (any_sample(edit rng, size, grain), any_sample(edit rng, other, grain))
  budgets = List.filled_by(4, _ => any_budget(edit rng, grain))
  limit = F64(rng.between(1, 40))
  check = check_release(before, after, level, budgets, Timeout(limit))

  afters = finishes(edit rng, after, limit)
  finished = finishes(edit rng, before, limit)
    .flat_map(xs => afters.map(ys => check_release(xs, ys, level, budgets)))

  for i, found in check.assessments {
    is_unclear = found.outcome == :unclear
    could_settle = is_unclear and finished.any(whole => whole.assessments[i].outcome != :unclear)
    expect found.has_too_many_timeouts == could_settle

    at_the_timeout = finished[0].assessments[i]
    is_wider = found.low < at_the_timeout.low or found.high > at_the_timeout.high
    var expected = List<Text>()
    if is_unclear and found.has_too_few_values { expected.push(too_few) }
    if could_settle { expected.push(too_many) }
    if is_unclear and is_wider and not could_settle { expected.push(no_use) }
    expect reasons(check)[i] == expected.join(" ")
  }
}

// A slow test gets a fixed amount of work, so each grain has a test of its own.
test "timeouts are blamed exactly when some times for them would have settled the budget" (
  seed: Int,
  size: ModestSize,
  other: ModestSize,
) {
  set_time_limit(120s)
  expect_exact_blame(seed, size, other, :whole, each(0.05, 0.9, 1.0 - 1e-16))
}

test "timeouts are blamed by the same rule where the figures have to be rounded" (
  seed: Int,
  size: ModestSize,
  other: ModestSize,
) {
  set_time_limit(120s)
  expect_exact_blame(seed, size, other, :tenths, each(0.05, 0.9, 1.0 - 1e-16))
}
