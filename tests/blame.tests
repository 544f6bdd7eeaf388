// When a budget is marked for its timeouts, and the reasons that its report gives. The drawn cases
// are held to what would have happened had those requests been left to finish.

import random
import twosample { Budget, ReleaseCheck, Timeout, check_release }
import /stats/helpers { ramp }
import ./check_helpers { endless, hung, no_use, outcomes, ranges, reasons, too_few, too_many }
import ./draw_helpers { Grain, ModestSize, any_budget, any_sample }

// The range, and whether the budget is marked as having too few values and too many timeouts.
fn marks(check: ReleaseCheck) -> (F64, F64, Bool, Bool) {
  found = check.assessments[0]
  (found.low, found.high, found.has_too_few_values, found.has_too_many_timeouts)
}

test "timeouts aren't blamed if the budget is unclear whatever those requests needed" {
  budgets = [Budget { percentile: 99.0 }]
  check = check_release(ramp(995, 1.0) + hung(5), ramp(1000, 1.0), 0.05, budgets, Timeout(2000.0))
  expect outcomes(check) == [:unclear] and reasons(check) == [no_use]
  expect marks(check) == (-endless, 12.0, false, false)
}

test "one timeout is blamed if the budget would be within had it only just timed out" {
  budgets = [Budget { percentile: 99.0, amount: 1000.0 }]
  check = check_release(ramp(400, 1.0), ramp(399, 1.0) + hung(1), 0.05, budgets, Timeout(500.0))
  expect outcomes(check) == [:unclear] and reasons(check) == [too_many]
  expect marks(check) == (-1008.0, endless, false, true)
  expect check_release(ramp(400, 1.0), ramp(399, 1.0) + [500.0], 0.05, budgets).verdict == :pass
}

test "timeouts are blamed if longer times would be over, though the range is endless anyway" {
  budgets = [Budget { percentile: 99.0, amount: 500.0 }]
  check = check_release(ramp(1000, 1.0), hung(100), 0.05, budgets, Timeout(1001.0))
  expect outcomes(check) == [:unclear] and reasons(check) == ["{too_few} {too_many}"]
  expect marks(check) == (-496.0, endless, true, true)
  expect check_release(ramp(1000, 1.0), List.filled(100, 2000.0), 0.05, budgets).verdict == :fail
}

test "no time for a request bounds a percentile that's beyond its sample, whatever the allowance" {
  budgets = [Budget { percentile: 99.0, amount: F64.max_value() }]
  check = check_release(ramp(1000, 1.0), ramp(99, 1.0) + hung(1), 0.05, budgets, Timeout(2000.0))
  expect outcomes(check) == [:unclear] and reasons(check) == [too_few]
}

fn blame(before: [F64], after: [F64], percentile: F64, limit: F64) -> Text {
  reasons(check_release(before, after, 0.05, [Budget { percentile }], Timeout(limit)))[0]
}

test "a report speaks of timeouts only for an unclear budget that they bear on" {
  values = ramp(1000, 1.0)
  expect blame(values, values, 90.0, 800.0) == too_many

  // Here the percentile itself finished, but the top of its range didn't.
  expect blame(values, values, 90.0, 905.0) == no_use
  expect blame(values, values, 90.0, 990.0) == ""
  expect blame(values, ramp(999, 1.0) + [endless], 100.0, 2000.0) == too_few
  expect blame(ramp(100, 1.0), values, 99.0, 900.0) == "{too_few} {no_use}"

  // This one is over, so there's nothing to explain.
  expect blame(values, ramp(1000, 5001.0), 90.0, 2000.0) == ""
}

test "timeouts after widen only the ranges that reach them, and settled budgets need no reason" {
  budgets = [
    Budget { percentile: 90.0, direction: :fall },
    Budget { percentile: 90.0 },
    Budget { percentile: 25.0, percentage: 50.0 },
  ]

  check = check_release(ramp(1000, 1.0), ramp(500, 1.0) + hung(500), 0.05, budgets, Timeout(2000.0))
  expect outcomes(check) == [:within, :over, :within] and check.verdict == :fail
  expect check.assessments.map(found => (found.low, found.high, found.is_widened_by_timeouts))
    == [(-endless, -1075.0, true), (1075.0, endless, true), (-193.5, -57.5, false)]
  expect not check.assessments.any(found => found.has_too_few_values or found.has_too_many_timeouts)
  expect reasons(check) == ["", "", ""]
}

test "timeouts before widen the range of a fall, unless it may be a fall of 100%" {
  budgets =
    [100.0, 10.0].map(percentage => Budget { percentile: 90.0, direction: :fall, percentage })
  check = check_release(ramp(500, 1.0) + hung(500), ramp(1000, 1.0), 0.05, budgets, Timeout(2000.0))
  expect ranges(check) == [(-923.0, -900.0, -876.0, :within), (877.0, 900.0, endless, :over)]
  expect check.assessments.map(found => found.is_widened_by_timeouts) == [false, true]
}

// Some ways in which the requests could have finished: all at the timeout, all a little or far
// beyond it, or each at a time of its own.
fn finishes(edit rng: random.Rng, values: [F64], limit: F64) -> List<List<F64>> {
  alike = [0.0, 3.0, 1e9].map(more => values.map(ms => if ms < limit { ms } else { limit + more }))
  alike + [values.map(ms => if ms < limit { ms } else { limit + F64(rng.below(100)) })]
}

fn expect_exact_blame(seed: Int, size: ModestSize, other: ModestSize, grain: Grain, level: F64) {
  var rng = random.new(seed)
  (before, after) = (any_sample(edit rng, size, grain), any_sample(edit rng, other, grain))
  budgets = List.filled_by(4, _ => any_budget(edit rng, grain))
  limit = F64(rng.between(1, 40))
  check = check_release(before, after, level, budgets, Timeout(limit))

  afters = finishes(edit rng, after, limit)
  finished = finishes(edit rng, before, limit)
    .flat_map(xs => afters.map(ys => check_release(xs, ys, level, budgets)))

  for i, found in check.assessments {
    is_unclear = found.outcome == :unclear
    could_settle = is_unclear and finished.any(whole => whole.assessments[i].outcome != :unclear)
    expect found.has_too_many_timeouts == could_settle

    at_the_timeout = finished[0].assessments[i]
    is_wider = found.low < at_the_timeout.low or found.high > at_the_timeout.high
    var expected = List<Text>()
    if is_unclear and found.has_too_few_values { expected.push(too_few) }
    if could_settle { expected.push(too_many) }
    if is_unclear and is_wider and not could_settle { expected.push(no_use) }
    expect reasons(check)[i] == expected.join(" ")
  }
}

// A slow test gets a fixed amount of work, so each grain has a test of its own.
test "timeouts are blamed exactly when some times for them would have settled the budget" (
  seed: Int,
  size: ModestSize,
  other: ModestSize,
) {
  set_time_limit(120s)
  expect_exact_blame(seed, size, other, :whole, each(0.05, 0.9, 1.0 - 1e-16))
}

test "timeouts are blamed by the same rule where the figures have to be rounded" (
  seed: Int,
  size: ModestSize,
  other: ModestSize,
) {
  set_time_limit(120s)
  expect_exact_blame(seed, size, other, :tenths, each(0.05, 0.9, 1.0 - 1e-16))
}
