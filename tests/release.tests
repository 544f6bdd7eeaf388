// The worked cases of `check_release`, as a caller sees them.

import twosample { Budget, Outcome, check_release }
import /stats/helpers { ramp }
import ./check_helpers { figures, median_up_by_100, outcomes, ranges, rounded_ends }

test "one budget has a range that's much narrower than the band" {
  check = median_up_by_100(0.0)
  median = check.assessments[0]
  expect figures(median) == (500.0, 600.0, 0.0, 100.0)
  expect median.shift == 100.0 and median.shift_percentage == 20.0
  expect 40.0 < median.low and median.high < 160.0
  expect outcomes(check) == [:over] and check.verdict == :fail
}

test "a larger amount makes that unclear, and then within" {
  unclear = median_up_by_100(100.0)
  expect unclear.assessments[0].excess == 0.0
  expect outcomes(unclear) == [:unclear] and unclear.verdict == :undecided

  kept = median_up_by_100(160.0)
  expect outcomes(kept) == [:within] and kept.verdict == :pass
}

test "three budgets share the level, and falls are the same with the samples swapped" {
  rises = [50.0, 90.0, 99.0].map(percentile => Budget { percentile })
  check = check_release(ramp(1000, 1.0), ramp(1000, 101.0), 0.05, rises)
  expect outcomes(check) == [:over, :over, :over]
  expect 30.0 < check.assessments[0].low and check.assessments[0].high < 170.0

  falls = rises.map(budget => Budget { ..budget, direction: :fall })
  swapped = check_release(ramp(1000, 101.0), ramp(1000, 1.0), 0.05, falls)
  expect ranges(swapped) == ranges(check)
}

test "doubling the slowest hundredth fails only the budget in the tail" {
  before = ramp(3000, 1.0)
  after = before.map(ms => if ms > 2970.0 { 2.0 * ms } else { ms })
  budgets = [50.0, 90.0, 99.5].map(percentile => Budget { percentile, percentage: 10.0 })
  check = check_release(before, after, 0.05, budgets)
  expect outcomes(check) == [:within, :within, :over] and check.verdict == :fail
  expect figures(check.assessments[2]) == (2985.0, 5970.0, 298.5, 2686.5)
  expect check_release(before, before, 0.05, budgets).verdict == :pass
}

test "ten values are enough for a median" {
  expect outcomes(check_release(ramp(10, 1.0), ramp(10, 1001.0), 0.05, [
    Budget { percentile: 50.0 },
  ])) == [:over]
}

test "a hundred values are too few for the 99th percentile" {
  budgets = [50.0, 99.0].map(percentile => Budget { percentile, amount: 1000.0 })
  check = check_release(ramp(100, 1.0), ramp(100, 1.0), 0.05, budgets)
  expect outcomes(check) == [:within, :unclear] and check.verdict == :undecided
  expect check.assessments[1].high == F64.infinity()
  expect check.report().lines().map(line => line.contains("too few values")) == [false, false, true]
}

test "using exactly the allowance is within" {
  budgets = [Budget { percentile: 50.0, amount: 5.0, percentage: 29.0 }]
  exact = check_release(List.filled(200, 100.0), List.filled(200, 129.0), 0.05, budgets)
  expect figures(exact.assessments[0]) == (100.0, 129.0, 29.0, 0.0) and outcomes(exact) == [:within]

  past = check_release(List.filled(200, 100.0), List.filled(200, 130.0), 0.05, budgets)
  expect past.assessments[0].excess == 1.0 and outcomes(past) == [:over]
}

test "a percentile that's zero has no percentage, and can be within" {
  zeros = List.filled(900, 0.0)
  check = check_release(zeros + ramp(100, 1.0), zeros + ramp(100, 51.0), 0.05, [
    Budget { percentile: 50.0, percentage: 10.0 },
    Budget { percentile: 95.0, amount: 8.0, percentage: 10.0 },
  ])

  expect check.assessments[0].shift == 0.0 and check.assessments[0].shift_percentage is none
  expect figures(check.assessments[1]) == (50.0, 100.0, 8.0, 42.0)
  expect outcomes(check) == [:within, :over]
}

test "one percentile can have a budget in each direction" {
  check = check_release(ramp(1000, 1001.0), ramp(1000, 701.0), 0.05, [
    Budget { percentile: 10.0, direction: :fall, percentage: 10.0 },
    Budget { percentile: 10.0 },
  ])

  expect check.assessments.map(figures)
    == [(1100.0, 800.0, 110.0, 190.0), (1100.0, 800.0, 0.0, -300.0)]
  expect check.assessments.all(found => found.shift == -300.0)
  expect outcomes(check) == [:over, :within]
}

// The ranges here come from a separate program, which ranked every pair of counts.
test "the README's release check gives what it shows" {
  before = ramp(3000, 1.0)
  after = before.map(ms => if ms > 2970.0 { 2.0 * ms } else { ms })
  check = check_release(before, after, 0.05, [
    Budget { percentile: 50.0, percentage: 10.0 },
    Budget { percentile: 90.0, percentage: 10.0 },
    Budget { percentile: 99.5, amount: 5.0, percentage: 10.0 },
  ])

  expect check.verdict == :fail
  expect check.assessments.map(rounded_ends)
    == [(-267.2, -32.9), (-340.6, -199.2), (2659.0, 2712.2)]
}

test "the tails need about as many values as the README says" {
  (percentiles, for_99th) = each((1, 400), (3, 500), (10, 630))
  (percentile, enough) = each((99.0, for_99th), (99.9, 10 * for_99th))
  budgets = [Budget { percentile, direction: each(:rise, :fall), amount: 1e9 }]
    + List.filled_by(percentiles - 1, i => Budget { percentile: F64(10 + i) })

  for (size, outcome) in [(enough, Outcome.within), (enough * 95 / 100, Outcome.unclear)] {
    expect outcomes(check_release(ramp(size, 1.0), ramp(size, 1.0), 0.05, budgets))[0] == outcome
  }
}
