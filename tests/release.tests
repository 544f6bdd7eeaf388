// The worked cases of `check_release`, as a caller sees them.

import twosample { Budget, BudgetFault, Outcome, Problem, ReleaseCheck, check_release }
import /stats/helpers { ramp }
import ./check_helpers { figures, outcomes, ranges, rounded_ends }

fn median_up_by_100(amount: F64) -> ReleaseCheck {
  check_release(ramp(1000, 1.0), ramp(1000, 101.0), 0.05, [Budget { percentile: 50.0, amount }])
}

test "one budget has a range that's much narrower than the band" {
  check = median_up_by_100(0.0)
  median = check.assessments[0]
  expect figures(median) == (500.0, 600.0, 0.0, 100.0)
  expect median.shift == 100.0 and median.shift_percentage == 20.0
  expect 40.0 < median.low and median.high < 160.0
  expect outcomes(check) == [:over] and check.verdict == :fail
}

test "a larger amount makes that unclear, and then within" {
  unclear = median_up_by_100(100.0)
  expect unclear.assessments[0].excess == 0.0
  expect outcomes(unclear) == [:unclear] and unclear.verdict == :undecided

  kept = median_up_by_100(160.0)
  expect outcomes(kept) == [:within] and kept.verdict == :pass
}

test "three budgets share the level, and falls are the same with the samples swapped" {
  rises = [50.0, 90.0, 99.0].map(percentile => Budget { percentile })
  check = check_release(ramp(1000, 1.0), ramp(1000, 101.0), 0.05, rises)
  expect outcomes(check) == [:over, :over, :over]
  expect 30.0 < check.assessments[0].low and check.assessments[0].high < 170.0

  falls = rises.map(budget => Budget { ..budget, direction: :fall })
  swapped = check_release(ramp(1000, 101.0), ramp(1000, 1.0), 0.05, falls)
  expect ranges(swapped) == ranges(check)
}

test "doubling the slowest hundredth fails only the budget in the tail" {
  before = ramp(3000, 1.0)
  after = before.map(ms => if ms > 2970.0 { 2.0 * ms } else { ms })
  budgets = [50.0, 90.0, 99.5].map(percentile => Budget { percentile, percentage: 10.0 })
  check = check_release(before, after, 0.05, budgets)
  expect outcomes(check) == [:within, :within, :over] and check.verdict == :fail
  expect figures(check.assessments[2]) == (2985.0, 5970.0, 298.5, 2686.5)
  expect check_release(before, before, 0.05, budgets).verdict == :pass
}

test "ten values are enough for a median" {
  expect outcomes(check_release(ramp(10, 1.0), ramp(10, 1001.0), 0.05, [
    Budget { percentile: 50.0 },
  ])) == [:over]
}

test "a hundred values are too few for the 99th percentile" {
  budgets = [50.0, 99.0].map(percentile => Budget { percentile, amount: 1000.0 })
  check = check_release(ramp(100, 1.0), ramp(100, 1.0), 0.05, budgets)
  expect outcomes(check) == [:within, :unclear] and check.verdict == :undecided
  expect check.assessments[1].high == F64.infinity()
  expect check.report().lines().map(line => line.contains("too few values")) == [false, false, true]
}

test "using exactly the allowance is within" {
  budgets = [Budget { percentile: 50.0, amount: 5.0, percentage: 29.0 }]
  exact = check_release(List.filled(200, 100.0), List.filled(200, 129.0), 0.05, budgets)
  expect figures(exact.assessments[0]) == (100.0, 129.0, 29.0, 0.0) and outcomes(exact) == [:within]

  past = check_release(List.filled(200, 100.0), List.filled(200, 130.0), 0.05, budgets)
  expect past.assessments[0].excess == 1.0 and outcomes(past) == [:over]
}

test "a percentile that's zero has no percentage, and can be within" {
  zeros = List.filled(900, 0.0)
  check = check_release(zeros + ramp(100, 1.0), zeros + ramp(100, 51.0), 0.05, [
    Budget { percentile: 50.0, percentage: 10.0 },
    Budget { percentile: 95.0, amount: 8.0, percentage: 10.0 },
  ])

  expect check.assessments[0].shift == 0.0 and check.assessments[0].shift_percentage is none
  expect figures(check.assessments[1]) == (50.0, 100.0, 8.0, 42.0)
  expect outcomes(check) == [:within, :over]
}

test "one percentile can have a budget in each direction" {
  check = check_release(ramp(1000, 1001.0), ramp(1000, 701.0), 0.05, [
    Budget { percentile: 10.0, direction: :fall, percentage: 10.0 },
    Budget { percentile: 10.0 },
  ])

  expect check.assessments.map(figures)
    == [(1100.0, 800.0, 110.0, 190.0), (1100.0, 800.0, 0.0, -300.0)]
  expect check.assessments.all(found => found.shift == -300.0)
  expect outcomes(check) == [:over, :within]
}

test "a percentage is refused if either sample has a negative value" {
  budgets = [Budget { percentile: 50.0, amount: 1.0 }, Budget { percentile: 90.0, percentage: 5.0 }]
  expect check_release([-1.0, 2.0, 3.0], ramp(3, 1.0), 0.05, budgets) fails :bad_budget(
    1,
    :negative_value(:before),
  )
  expect check_release(ramp(3, 1.0), [2.0, -1.0, 3.0], 0.05, budgets) fails :bad_budget(
    1,
    :negative_value(:after),
  )
  expect check_release([-1.0, 2.0, 3.0], ramp(3, 1.0), 0.05, budgets[..1]).verdict == :undecided
  expect check_release([-0.0], [0.0], 0.05, budgets).verdict == :undecided
}

fn refusal_of(budgets: [Budget]) -> Text {
  _ = check_release(ramp(3, 1.0), ramp(3, 1.0), 0.05, budgets) catch problem { return "{problem}" }
  "no refusal"
}

test "a refusal says which budget, and why" {
  fine = Budget { percentile: 50.0 }
  cases: List<(Budget, Text)> = [
    (Budget { percentile: 101.0 }, "percentile 101 isn't from 0 to 100"),
    (Budget { percentile: F64.nan() }, "percentile NaN isn't from 0 to 100"),
    (Budget { ..fine, amount: -1.0 }, "amount -1 is negative or isn't finite"),
    (Budget { ..fine, amount: F64.infinity() }, "amount Infinity is negative or isn't finite"),
    (Budget { ..fine, percentage: -1.0 }, "percentage -1 is negative or isn't finite"),
    (Budget { ..fine, percentage: F64.nan() }, "percentage NaN is negative or isn't finite"),
    (Budget { ..fine, direction: :fall, percentage: 101.0 }, "fall of 101% is more than 100%"),
  ]

  for (budget, why) in cases {
    expect refusal_of([budget]) == "the budget at index 0 is refused, since its {why}"
    expect refusal_of([fine, budget, budget]) == "the budget at index 1 is refused, since its {why}"
  }

  expect refusal_of([]) == "there are no budgets"
  expect refusal_of([Budget { ..fine, percentage: 101.0 }]) == "no refusal"
  expect refusal_of([Budget { ..fine, direction: :fall, percentage: 100.0 }]) == "no refusal"
}

test "bad samples and levels are refused as in the other calls" {
  budgets = [Budget { percentile: 50.0 }]
  expect check_release([], [1.0], 0.05, budgets) fails :empty(:before)
  expect check_release([1.0], [2.0, F64.nan()], 0.05, budgets) fails :not_finite(:after, 1)
  expect check_release([1.0], [2.0], each(0.0, 1.0, F64.nan()), budgets) fails :bad_significance(_)
}

test "a report has the verdict, and each budget's outcome, limit and figures" {
  zeros = List.filled(900, 0.0)
  check = check_release(zeros + ramp(100, 1.0), zeros + ramp(100, 51.0), 0.05, [
    Budget { percentile: 50.0, direction: :fall },
    Budget { percentile: 95.0, amount: 8.0, percentage: 10.0 },
    Budget { percentile: 99.9, amount: 50.0 },
  ])

  expect check.report().lines() == [
    "Release check: fail, at a significance level of 0.05.",
    "within: percentile 50 may not fall. It went from 0 to 0 (0). "
      + "Less the allowance of 0, that's an excess of 0 (the true excess is from 0 to 0).",
    "over: percentile 95 may rise by the larger of 8 and 10%. It went from 50 to 100 (+50, +100%). "
      + "Less the allowance of 8, that's an excess of 42 (the true excess is from 13 to 71).",
    "unclear: percentile 99.9 may rise by 50. It went from 99 to 149 (+50, +50.5051%). "
      + "Less the allowance of 50, that's an excess of 0 "
      + "(the true excess is from -Infinity to Infinity). There are too few values to tell.",
  ]
}

test "a report blames too few values only for an unclear budget with an endless range" {
  expect not median_up_by_100(100.0).report().contains("too few")

  over = check_release(ramp(1000, 1.0), ramp(100, 5001.0), 0.05, [Budget { percentile: 99.0 }])
  expect outcomes(over) == [:over] and over.assessments[0].high == F64.infinity()
  expect not over.report().contains("too few")

  lowest = check_release(ramp(1000, 1.0), ramp(100, 11.0), 0.05, [Budget { percentile: 1.0 }])
  expect outcomes(lowest) == [:unclear] and lowest.assessments[0].high.is_finite()
  expect lowest.report().contains("too few values")
}

// The ranges here come from a separate program, which ranked every pair of counts.
test "the README's release check gives what it shows" {
  before = ramp(3000, 1.0)
  after = before.map(ms => if ms > 2970.0 { 2.0 * ms } else { ms })
  check = check_release(before, after, 0.05, [
    Budget { percentile: 50.0, percentage: 10.0 },
    Budget { percentile: 90.0, percentage: 10.0 },
    Budget { percentile: 99.5, amount: 5.0, percentage: 10.0 },
  ])

  expect check.verdict == :fail
  expect check.assessments.map(rounded_ends)
    == [(-267.2, -32.9), (-340.6, -199.2), (2659.0, 2712.2)]
}

test "the tails need about as many values as the README says" {
  (percentiles, for_99th) = each((1, 400), (3, 500), (10, 630))
  (percentile, enough) = each((99.0, for_99th), (99.9, 10 * for_99th))
  budgets = [Budget { percentile, direction: each(:rise, :fall), amount: 1e9 }]
    + List.filled_by(percentiles - 1, i => Budget { percentile: F64(10 + i) })

  for (size, outcome) in [(enough, Outcome.within), (enough * 95 / 100, Outcome.unclear)] {
    expect outcomes(check_release(ramp(size, 1.0), ramp(size, 1.0), 0.05, budgets))[0] == outcome
  }
}

test "of several faults in a release check, the first is named" {
  expect check_release([], [F64.nan()], 1.0, []) fails :bad_significance(_)
  expect check_release([], [F64.nan()], 0.05, []) fails :empty(:before)
  expect check_release([1.0], [F64.nan()], 0.05, []) fails :not_finite(:after, 0)
  expect check_release([1.0], [2.0], 0.05, []) fails :no_budgets
}

test "of several faults in one budget, the first is named" {
  cases: List<(Budget, BudgetFault)> = [
    (Budget { percentile: 101.0, amount: -1.0, percentage: -1.0 }, :bad_percentile(101.0)),
    (Budget { percentile: 50.0, amount: -1.0, percentage: -1.0 }, :bad_amount(-1.0)),
    (Budget { percentile: 50.0, direction: :fall, percentage: 101.0 }, :fall_over_100(101.0)),
    (Budget { percentile: 50.0, direction: :fall, percentage: 100.0 }, :negative_value(:before)),
  ]

  for (budget, fault) in cases {
    problem = Problem.bad_budget(0, fault)
    expect check_release([-1.0], [-2.0], 0.05, [budget]) fails problem
  }
}

test "a report gives a fall as a negative shift, with an excess in the limited direction" {
  budgets = [Budget { percentile: 10.0, direction: :fall, percentage: 10.0 }]
  expect check_release(ramp(1000, 1001.0), ramp(1000, 701.0), 0.05, budgets).report().lines()[1]
    == "over: percentile 10 may fall by 10%. It went from 1100 to 800 (-300, -27.2727%). "
      + "Less the allowance of 110, that's an excess of 190 "
      + "(the true excess is from 158.2 to 221.5)."
}

test "a report gives no percentage for a shift from a negative value" {
  budgets = [Budget { percentile: 50.0, amount: 160.0 }]
  check = check_release(ramp(1000, -1000.0), ramp(1000, -900.0), 0.05, budgets)
  expect check.verdict == :pass
  expect check.report().lines()[1]
    == "within: percentile 50 may rise by 160. It went from -501 to -401 (+100). "
      + "Less the allowance of 160, that's an excess of -60 (the true excess is from -115 to -5)."
}
