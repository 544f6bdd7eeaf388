// The words and figures of a release check's report. What it says of timeouts is in blame.tests.

import twosample { Budget, check_release }
import /stats/helpers { ramp }
import ./check_helpers { median_up_by_100, outcomes }

test "a report has the verdict, and each budget's outcome, limit and figures" {
  zeros = List.filled(900, 0.0)
  check = check_release(zeros + ramp(100, 1.0), zeros + ramp(100, 51.0), 0.05, [
    Budget { percentile: 50.0, direction: :fall },
    Budget { percentile: 95.0, amount: 8.0, percentage: 10.0 },
    Budget { percentile: 99.9, amount: 50.0 },
  ])

  expect check.report().lines() == [
    "Release check: fail, at a significance level of 0.05.",
    "within: percentile 50 may not fall. It went from 0 to 0 (0). "
      + "Less the allowance of 0, that's an excess of 0 (the true excess is from 0 to 0).",
    "over: percentile 95 may rise by the larger of 8 and 10%. It went from 50 to 100 (+50, +100%). "
      + "Less the allowance of 8, that's an excess of 42 (the true excess is from 13 to 71).",
    "unclear: percentile 99.9 may rise by 50. It went from 99 to 149 (+50, +50.5051%). "
      + "Less the allowance of 50, that's an excess of 0 "
      + "(the true excess is from -Infinity to Infinity). There are too few values to tell.",
  ]
}

test "a report gives a fall as a negative shift, with an excess in the limited direction" {
  budgets = [Budget { percentile: 10.0, direction: :fall, percentage: 10.0 }]
  expect check_release(ramp(1000, 1001.0), ramp(1000, 701.0), 0.05, budgets).report().lines()[1]
    == "over: percentile 10 may fall by 10%. It went from 1100 to 800 (-300, -27.2727%). "
      + "Less the allowance of 110, that's an excess of 190 "
      + "(the true excess is from 158.2 to 221.5)."
}

test "a report gives no percentage for a shift from a negative value" {
  budgets = [Budget { percentile: 50.0, amount: 160.0 }]
  check = check_release(ramp(1000, -1000.0), ramp(1000, -900.0), 0.05, budgets)
  expect check.verdict == :pass
  expect check.report().lines()[1]
    == "within: percentile 50 may rise by 160. It went from -501 to -401 (+100). "
      + "Less the allowance of 160, that's an excess of -60 (the true excess is from -115 to -5)."
}

test "a report blames too few values only for an unclear budget with an endless range" {
  expect not median_up_by_100(100.0).report().contains("too few")

  over = check_release(ramp(1000, 1.0), ramp(100, 5001.0), 0.05, [Budget { percentile: 99.0 }])
  expect outcomes(over) == [:over] and over.assessments[0].high == F64.infinity()
  expect not over.report().contains("too few")

  lowest = check_release(ramp(1000, 1.0), ramp(100, 11.0), 0.05, [Budget { percentile: 1.0 }])
  expect outcomes(lowest) == [:unclear] and lowest.assessments[0].high.is_finite()
  expect lowest.report().contains("too few values")
}
