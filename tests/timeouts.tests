// The worked cases of `check_release` with a timeout, as a caller sees them.

import twosample { Budget, ReleaseCheck, Timeout, check_release }
import /stats/helpers { ramp }
import ./check_helpers {
  endless, figures, hung, median_by_a_fifth, outcomes, reasons, rounded_ends, too_many,
  with_more_after,
}

fn counts(check: ReleaseCheck) -> (Int, Int)? {
  check.timed_out.map(found => (found.before, found.after))
}

test "timed-out requests stay in their sample, and can fail a release" {
  check = with_more_after(hung(500), Timeout(2000.0))
  expect counts(check) == (0, 500) and check.timed_out?.timeout == Timeout(2000.0)
  expect figures(check.assessments[0]) == (500.0, 750.0, 100.0, 150.0)
  expect outcomes(check) == [:over] and check.verdict == :fail

  lines = check.report().lines()
  expect lines.size == 3 and lines[2].starts_with("over: percentile 50")
  expect lines[0] == "Release check: fail, at a significance level of 0.05."
  expect lines[1] == "Timed out at 2000: 0 before and 500 after."
}

test "the timeout and a larger number are the same as infinity" {
  infinite = with_more_after(hung(500), Timeout(2000.0))
  finite = with_more_after(List.filled(250, 2000.0) + List.filled(250, 2500.0), Timeout(2000.0))
  expect finite == infinite and finite.report() == infinite.report()
}

test "if nothing timed out, only the counts are added" {
  (check, plain) = (with_more_after([], Timeout(2000.0)), with_more_after([], none))
  expect counts(check) == (0, 0) and counts(plain) is none
  expect check.assessments[0].excess == -100.0 and check.verdict == :pass
  expect check.assessments == plain.assessments

  lines = plain.report().lines()
  expect check.report().lines() == [lines[0], "Timed out at 2000: 0 before and 0 after.", lines[1]]
}

test "timed-out requests before count toward a fall" {
  budgets = [Budget { percentile: 50.0, direction: :fall, amount: 100.0 }]
  before = ramp(1000, 1.0) + hung(500)
  check = check_release(before, ramp(1000, 1.0), 0.05, budgets, Timeout(2000.0))
  expect counts(check) == (500, 0)
  expect figures(check.assessments[0]) == (750.0, 500.0, 100.0, 150.0)
  expect outcomes(check) == [:over]
}

test "timeouts well beyond the budgets' percentiles don't stop a pass" {
  budgets = [50.0, 90.0].map(percentile => Budget { percentile, amount: 100.0 })
  check = check_release(ramp(1000, 1.0), ramp(1000, 1.0), 0.05, budgets, Timeout(990.0))
  expect counts(check) == (11, 11)
  expect check.assessments.map(found => found.excess) == [-100.0, -100.0]
  expect check.verdict == :pass
}

test "a percentile that falls on a timed-out request is given as the timeout" {
  budgets = [Budget { percentile: 100.0 }]
  check = check_release(ramp(1000, 1.0), ramp(999, 1.0) + [endless], 0.05, budgets, Timeout(2000.0))
  slowest = check.assessments[0]
  expect (slowest.before, slowest.after, slowest.shift) == (1000.0, 2000.0, 1000.0)
  expect outcomes(check) == [:unclear]
}

test "a release in which every request timed out doesn't pass, even if the last one's did too" {
  (before, after) = (List.filled(1000, each(1999.0, 2000.0)), hung(1000))
  check = check_release(before, after, 0.05, median_by_a_fifth, Timeout(2000.0))
  expect check.assessments[0].excess < 0.0 and check.verdict == :undecided
}

// 1 to 1000, of which the slowest then hang, against budgets of 20%.
fn with_hung(hung_before: Size, hung_after: Size, percentiles: [F64]) -> ReleaseCheck {
  before = ramp(1000 - hung_before, 1.0) + hung(hung_before)
  after = ramp(1000 - hung_after, 1.0) + hung(hung_after)
  budgets = percentiles.map(percentile => Budget { percentile, percentage: 20.0 })
  check_release(before, after, 0.05, budgets, Timeout(2000.0))
}

test "a budget that's over isn't marked as having too many timeouts" {
  check = with_hung(0, 90, [50.0, 85.0, 99.0])
  expect outcomes(check) == [:within, :within, :over] and reasons(check) == ["", "", ""]
  expect check.assessments.all(found => not found.has_too_many_timeouts)
}

test "9% of requests timing out pass, unless there's a budget further out" {
  passed = with_hung(0, 90, [50.0, 85.0])
  expect passed.verdict == :pass and reasons(passed) == ["", ""]
  expect passed.assessments.all(found => not found.has_too_many_timeouts)

  guarded = with_hung(0, 90, [50.0, 85.0, 99.0])
  expect guarded.verdict == :fail and guarded.assessments[2].excess == 812.0
  expect with_hung(0, 11, [50.0, 85.0, 99.0]).verdict != :pass
}

test "a percentile that timed out in both samples is undecided, however many more time out" {
  expect with_hung(20, each(20, 400, 1000), [99.0]).verdict == :undecided
}

test "a clock that reads just under the timeout hides timeouts, unless the check's is lower" {
  before = ramp(980, 1.0) + List.filled(20, 1999.9)
  after = ramp(600, 1.0) + List.filled(400, 1999.9)
  budgets = [Budget { percentile: 99.5, percentage: 10.0 }]
  hidden = check_release(before, after, 0.05, budgets, Timeout(2000.0))
  expect counts(hidden) == (0, 0) and hidden.verdict == :pass

  seen = check_release(before, after, 0.05, budgets, Timeout(1990.0))
  expect counts(seen) == (20, 400) and seen.verdict == :undecided and reasons(seen) == [too_many]
}

test "the README's check with a timeout gives what it shows" {
  budgets = median_by_a_fifth + [Budget { percentile: 90.0, amount: 50.0 }]
  after = ramp(1000, 1.0) + hung(500)
  check = check_release(ramp(1000, 1.0), after, 0.05, budgets, timeout: Timeout(2000.0))
  expect outcomes(check) == [:over, :over]
  expect figures(check.assessments[1]) == (900.0, 2000.0, 50.0, 1050.0)
  expect check.assessments.map(rounded_ends) == [(75.4, 224.4), (1025.0, endless)]
}
