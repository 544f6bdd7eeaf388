// The worked cases of `check_release` with a timeout, as a caller sees them.

import twosample { BadTimeout, Budget, Problem, ReleaseCheck, Timeout, check_release }
import /stats/helpers { ramp }
import ./check_helpers {
  endless, figures, hung, no_use, outcomes, ranges, reasons, rounded_ends, too_few, too_many,
}

const median_by_a_fifth: List<Budget> = [Budget { percentile: 50.0, percentage: 20.0 }]

fn counts(check: ReleaseCheck) -> (Int, Int)? {
  check.timed_out.map(found => (found.before, found.after))
}

// Checks 1 to 1000 against the same with these values added.
fn with_more_after(more: [F64], timeout: Timeout?) -> ReleaseCheck {
  check_release(ramp(1000, 1.0), ramp(1000, 1.0) + more, 0.05, median_by_a_fifth, timeout)
}

test "timed-out requests stay in their sample, and can fail a release" {
  check = with_more_after(hung(500), Timeout(2000.0))
  expect counts(check) == (0, 500) and check.timed_out?.timeout == Timeout(2000.0)
  expect figures(check.assessments[0]) == (500.0, 750.0, 100.0, 150.0)
  expect outcomes(check) == [:over] and check.verdict == :fail

  lines = check.report().lines()
  expect lines.size == 3 and lines[2].starts_with("over: percentile 50")
  expect lines[0] == "Release check: fail, at a significance level of 0.05."
  expect lines[1] == "Timed out at 2000: 0 before and 500 after."
}

test "the timeout and a larger number are the same as infinity" {
  infinite = with_more_after(hung(500), Timeout(2000.0))
  finite = with_more_after(List.filled(250, 2000.0) + List.filled(250, 2500.0), Timeout(2000.0))
  expect finite == infinite and finite.report() == infinite.report()
}

test "if nothing timed out, only the counts are added" {
  (check, plain) = (with_more_after([], Timeout(2000.0)), with_more_after([], none))
  expect counts(check) == (0, 0) and counts(plain) is none
  expect check.assessments[0].excess == -100.0 and check.verdict == :pass
  expect check.assessments == plain.assessments

  lines = plain.report().lines()
  expect check.report().lines() == [lines[0], "Timed out at 2000: 0 before and 0 after.", lines[1]]
}

test "timed-out requests before count toward a fall" {
  budgets = [Budget { percentile: 50.0, direction: :fall, amount: 100.0 }]
  before = ramp(1000, 1.0) + hung(500)
  check = check_release(before, ramp(1000, 1.0), 0.05, budgets, Timeout(2000.0))
  expect counts(check) == (500, 0)
  expect figures(check.assessments[0]) == (750.0, 500.0, 100.0, 150.0)
  expect outcomes(check) == [:over]
}

test "timeouts well beyond the budgets' percentiles don't stop a pass" {
  budgets = [50.0, 90.0].map(percentile => Budget { percentile, amount: 100.0 })
  check = check_release(ramp(1000, 1.0), ramp(1000, 1.0), 0.05, budgets, Timeout(990.0))
  expect counts(check) == (11, 11)
  expect check.assessments.map(found => found.excess) == [-100.0, -100.0]
  expect check.verdict == :pass
}

test "a percentile that falls on a timed-out request is given as the timeout" {
  budgets = [Budget { percentile: 100.0 }]
  check = check_release(ramp(1000, 1.0), ramp(999, 1.0) + [endless], 0.05, budgets, Timeout(2000.0))
  slowest = check.assessments[0]
  expect (slowest.before, slowest.after, slowest.shift) == (1000.0, 2000.0, 1000.0)
  expect outcomes(check) == [:unclear]
}

test "infinity needs a timeout, which must be finite and above zero" {
  expect with_more_after(hung(500), none) fails :not_finite(:after, 1000)
  expect Timeout(each(0.0, -1.0, F64.nan(), endless)) fails BadTimeout { .. }
}

test "a timeout lifts no other refusal" {
  timeout = Timeout(2000.0)
  bad = each(F64.nan(), -endless)
  expect with_more_after(hung(499) + [bad], timeout) fails :not_finite(:after, 1499)

  budgets = median_by_a_fifth
  expect check_release([endless, bad], [1.0], 0.05, budgets, timeout) fails :not_finite(:before, 1)
  expect check_release([1.0], [], 0.05, budgets, timeout) fails :empty(:after)
  expect check_release([1.0], [1.0], 1.0, budgets, timeout) fails :bad_significance(_)
  expect check_release([1.0], [1.0], 0.05, [], timeout) fails :no_budgets
  expect check_release([-1.0], [endless], 0.05, budgets, timeout) fails :bad_budget(0, _)
}

test "a release in which every request timed out doesn't pass, even if the last one's did too" {
  (before, after) = (List.filled(1000, each(1999.0, 2000.0)), hung(1000))
  check = check_release(before, after, 0.05, median_by_a_fifth, Timeout(2000.0))
  expect check.assessments[0].excess < 0.0 and check.verdict == :undecided
}

// The range, and whether the budget is marked as having too few values and too many timeouts.
fn marks(check: ReleaseCheck) -> (F64, F64, Bool, Bool) {
  found = check.assessments[0]
  (found.low, found.high, found.has_too_few_values, found.has_too_many_timeouts)
}

test "timeouts aren't blamed if the budget is unclear whatever those requests needed" {
  budgets = [Budget { percentile: 99.0 }]
  check = check_release(ramp(995, 1.0) + hung(5), ramp(1000, 1.0), 0.05, budgets, Timeout(2000.0))
  expect outcomes(check) == [:unclear] and reasons(check) == [no_use]
  expect marks(check) == (-endless, 12.0, false, false)
}

test "one timeout is blamed if the budget would be within had it only just timed out" {
  budgets = [Budget { percentile: 99.0, amount: 1000.0 }]
  check = check_release(ramp(400, 1.0), ramp(399, 1.0) + hung(1), 0.05, budgets, Timeout(500.0))
  expect outcomes(check) == [:unclear] and reasons(check) == [too_many]
  expect marks(check) == (-1008.0, endless, false, true)
  expect check_release(ramp(400, 1.0), ramp(399, 1.0) + [500.0], 0.05, budgets).verdict == :pass
}

test "timeouts are blamed if longer times would be over, though the range is endless anyway" {
  budgets = [Budget { percentile: 99.0, amount: 500.0 }]
  check = check_release(ramp(1000, 1.0), hung(100), 0.05, budgets, Timeout(1001.0))
  expect outcomes(check) == [:unclear] and reasons(check) == ["{too_few} {too_many}"]
  expect marks(check) == (-496.0, endless, true, true)
  expect check_release(ramp(1000, 1.0), List.filled(100, 2000.0), 0.05, budgets).verdict == :fail
}

test "no time for a request bounds a percentile that's beyond its sample, whatever the allowance" {
  budgets = [Budget { percentile: 99.0, amount: F64.max_value() }]
  check = check_release(ramp(1000, 1.0), ramp(99, 1.0) + hung(1), 0.05, budgets, Timeout(2000.0))
  expect outcomes(check) == [:unclear] and reasons(check) == [too_few]
}

// 1 to 1000, of which the slowest then hang, against budgets of 20%.
fn with_hung(hung_before: Size, hung_after: Size, percentiles: [F64]) -> ReleaseCheck {
  before = ramp(1000 - hung_before, 1.0) + hung(hung_before)
  after = ramp(1000 - hung_after, 1.0) + hung(hung_after)
  budgets = percentiles.map(percentile => Budget { percentile, percentage: 20.0 })
  check_release(before, after, 0.05, budgets, Timeout(2000.0))
}

test "a budget that's over isn't marked as having too many timeouts" {
  check = with_hung(0, 90, [50.0, 85.0, 99.0])
  expect outcomes(check) == [:within, :within, :over] and reasons(check) == ["", "", ""]
  expect check.assessments.all(found => not found.has_too_many_timeouts)
}

test "9% of requests timing out pass, unless there's a budget further out" {
  passed = with_hung(0, 90, [50.0, 85.0])
  expect passed.verdict == :pass and reasons(passed) == ["", ""]
  expect passed.assessments.all(found => not found.has_too_many_timeouts)

  guarded = with_hung(0, 90, [50.0, 85.0, 99.0])
  expect guarded.verdict == :fail and guarded.assessments[2].excess == 812.0
  expect with_hung(0, 11, [50.0, 85.0, 99.0]).verdict != :pass
}

test "a percentile that timed out in both samples is undecided, however many more time out" {
  expect with_hung(20, each(20, 400, 1000), [99.0]).verdict == :undecided
}

test "a clock that reads just under the timeout hides timeouts, unless the check's is lower" {
  before = ramp(980, 1.0) + List.filled(20, 1999.9)
  after = ramp(600, 1.0) + List.filled(400, 1999.9)
  budgets = [Budget { percentile: 99.5, percentage: 10.0 }]
  hidden = check_release(before, after, 0.05, budgets, Timeout(2000.0))
  expect counts(hidden) == (0, 0) and hidden.verdict == :pass

  seen = check_release(before, after, 0.05, budgets, Timeout(1990.0))
  expect counts(seen) == (20, 400) and seen.verdict == :undecided and reasons(seen) == [too_many]
}

fn blame(before: [F64], after: [F64], percentile: F64, limit: F64) -> Text {
  reasons(check_release(before, after, 0.05, [Budget { percentile }], Timeout(limit)))[0]
}

test "a report speaks of timeouts only for an unclear budget that they bear on" {
  values = ramp(1000, 1.0)
  expect blame(values, values, 90.0, 800.0) == too_many

  // Here the percentile itself finished, but the top of its range didn't.
  expect blame(values, values, 90.0, 905.0) == no_use
  expect blame(values, values, 90.0, 990.0) == ""
  expect blame(values, ramp(999, 1.0) + [endless], 100.0, 2000.0) == too_few
  expect blame(ramp(100, 1.0), values, 99.0, 900.0) == "{too_few} {no_use}"

  // This one is over, so there's nothing to explain.
  expect blame(values, ramp(1000, 5001.0), 90.0, 2000.0) == ""
}

// This is a caller from before there were timeouts. It stops compiling if the call can fail in any
// other way.
fn exit_code(budgets: [Budget]) -> Int {
  _ = check_release([1.0], [1.0], 0.05, budgets) catch problem {
    return match problem {
      :empty(_) | :not_finite(_, _) | :bad_significance(_) | :bad_percentile(_) => 1
      :no_budgets | :bad_budget(_, _) => 2
    }
  }

  0
}

expect exit_code([]) == 2 and exit_code(median_by_a_fifth) == 0

test "the README's check with a timeout gives what it shows" {
  budgets = median_by_a_fifth + [Budget { percentile: 90.0, amount: 50.0 }]
  after = ramp(1000, 1.0) + hung(500)
  check = check_release(ramp(1000, 1.0), after, 0.05, budgets, timeout: Timeout(2000.0))
  expect outcomes(check) == [:over, :over]
  expect figures(check.assessments[1]) == (900.0, 2000.0, 50.0, 1050.0)
  expect check.assessments.map(rounded_ends) == [(75.4, 224.4), (1025.0, endless)]
}

test "timeouts after widen only the ranges that reach them, and settled budgets need no reason" {
  budgets = [
    Budget { percentile: 90.0, direction: :fall },
    Budget { percentile: 90.0 },
    Budget { percentile: 25.0, percentage: 50.0 },
  ]

  check = check_release(ramp(1000, 1.0), ramp(500, 1.0) + hung(500), 0.05, budgets, Timeout(2000.0))
  expect outcomes(check) == [:within, :over, :within] and check.verdict == :fail
  expect check.assessments.map(found => (found.low, found.high, found.is_widened_by_timeouts))
    == [(-endless, -1075.0, true), (1075.0, endless, true), (-193.5, -57.5, false)]
  expect not check.assessments.any(found => found.has_too_few_values or found.has_too_many_timeouts)
  expect reasons(check) == ["", "", ""]
}

test "timeouts before widen the range of a fall, unless it may be a fall of 100%" {
  budgets =
    [100.0, 10.0].map(percentage => Budget { percentile: 90.0, direction: :fall, percentage })
  check = check_release(ramp(500, 1.0) + hung(500), ramp(1000, 1.0), 0.05, budgets, Timeout(2000.0))
  expect ranges(check) == [(-923.0, -900.0, -876.0, :within), (877.0, 900.0, endless, :over)]
  expect check.assessments.map(found => found.is_widened_by_timeouts) == [false, true]
}
