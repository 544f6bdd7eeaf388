// Laws of the public functions, in terms of the caller's own lists. This file is only for proofs.

import ./stats/anderson_darling as ad
import ./stats/curves { Curves, a_swap_mirrors }
import ./stats/interleavings { a_swap_keeps_the_interleavings }
import ./stats/kolmogorov_smirnov as ks
import ./stats/sample { Sample, count_up_to }
import ./stats/timeout { as_counted }
import ./stats/weighted_gap
import ./twosample {
  Budget, ShiftCurve, Timeout, anderson_darling, check_release, compare, kolmogorov_smirnov,
}

// The gap between the cumulative curves at x, times both sizes.
spec fn scaled_gap(before: [F64], after: [F64], x: F64) -> Int {
  difference = count_up_to(before, x) * after.size - count_up_to(after, x) * before.size
  max(difference, -difference)
}

pub proof fn the_gap_is_reached(before: [F64], after: [F64]) {
  claim if kolmogorov_smirnov(before, after) returns found {
    scaled_gap(before, after, found.at) * found.gap.denominator
      == found.gap.numerator * (before.size * after.size)
  }
}

pub proof fn no_gap_is_larger(before: [F64], after: [F64], x: F64) {
  claim if kolmogorov_smirnov(before, after) returns found {
    scaled_gap(before, after, x) <= scaled_gap(before, after, found.at)
  }
}

pub proof fn a_swap_keeps_every_probability(before: [F64], after: [F64], significance: F64) {
  claim if compare(before, after, significance) returns a
      and compare(after, before, significance) returns b {
    identical(a.kolmogorov_smirnov.probability, b.kolmogorov_smirnov.probability)
      and identical(a.anderson_darling.probability, b.anderson_darling.probability)
      and identical(a.weighted_gap.probability, b.weighted_gap.probability)
      and identical(a.probability, b.probability)
      and a.verdict == b.verdict
  }

  if Sample(before, :before) returns x
      and Sample(after, :after) returns y
      and Sample(after, :before) returns swapped_y
      and Sample(before, :after) returns swapped_x
      and Curves(x, y) returns forward
      and Curves(swapped_y, swapped_x) returns backward {
    prove identical(x, swapped_x) and identical(y, swapped_y)
    a_swap_mirrors(forward, backward, x.values, y.values)
    a_swap_keeps_the_interleavings(forward, backward)
    ks.is_symmetric(forward, backward)
    ad.is_symmetric(forward, backward)
    weighted_gap.is_symmetric(forward, backward)
  }
}

pub proof fn compare_reports_the_same_gap(before: [F64], after: [F64], significance: F64) {
  claim if compare(before, after, significance) returns whole
      and kolmogorov_smirnov(before, after) returns alone {
    identical(whole.kolmogorov_smirnov, alone)
  }
}

pub proof fn compare_reports_the_same_anderson_darling(
  before: [F64],
  after: [F64],
  significance: F64,
) {
  claim if compare(before, after, significance) returns whole
      and anderson_darling(before, after) returns alone {
    identical(whole.anderson_darling, alone)
  }
}

pub proof fn nothing_moves_without_a_difference(
  before: [F64],
  after: [F64],
  significance: F64,
  percentile: F64,
) {
  claim if compare(before, after, significance) returns found
      and found.verdict == :no_difference_found {
    (if found.shift_curve.at(percentile) returns point { point.movement == :unclear })
      and (if found.shift_curve.points() returns points {
        every point in points { point.movement == :unclear }
      })
      and (if found.shift_curve.moved() returns moved { moved.is_empty() })
  }
}

// `compare` and `shift_curve` both claim what this requires.
pub proof fn shifts_are_between_the_callers_percentiles(
  curve: ShiftCurve,
  before: [F64],
  after: [F64],
  percentile: F64,
) {
  require curve.is_between(before, after)

  claim if curve.at(percentile) returns point {
    point.percentile == percentile and point.is_between(before, after)
  }

  claim if curve.points() returns points {
    every point in points { point.is_between(before, after) }
  }
}

pub proof fn a_difference_takes_a_significant_test(before: [F64], after: [F64], significance: F64) {
  claim if compare(before, after, significance) returns found and found.verdict == :different {
    found.kolmogorov_smirnov.probability.value <= significance
      or found.anderson_darling.probability.value <= significance
      or found.weighted_gap.probability.value <= significance
  }
}

// Whatever the other two tests say, they can't hide what one has found.
pub proof fn one_clear_test_settles_the_verdict(before: [F64], after: [F64], significance: F64) {
  claim if compare(before, after, significance) returns found
      and found.verdict == :no_difference_found {
    3.0 * found.kolmogorov_smirnov.probability.value > significance
      and 3.0 * found.weighted_gap.probability.value > significance
      and (found.anderson_darling.probability.method == :approximate
        or 3.0 * found.anderson_darling.probability.value > significance)
  }
}

// Whatever the ranges are, a verdict never goes against what was measured.
pub proof fn a_verdict_agrees_with_the_measurements(
  before: [F64],
  after: [F64],
  significance: F64,
  budgets: [Budget],
  timeout: Timeout?,
) {
  claim if check_release(before, after, significance, budgets, timeout) returns check {
    (if check.verdict == :pass {
      every found in check.assessments { found.excess <= 0.0 }
    })
      and (if check.verdict == :fail {
        any found in check.assessments { found.excess > 0.0 }
      })
  }
}

pub proof fn only_a_move_in_the_limited_direction_is_over(
  before: [F64],
  after: [F64],
  significance: F64,
  budgets: [Budget],
  timeout: Timeout?,
) {
  claim if check_release(before, after, significance, budgets, timeout) returns check {
    every found in check.assessments {
      if found.outcome == :over {
        if found.budget.direction == :rise {
          found.after > found.before
        } else {
          found.after < found.before
        }
      }
    }
  }
}

// The lists differ only in what they record for requests that timed out.
spec fn are_the_same_requests(values: [F64], others: [F64], limit: F64) -> Bool {
  values.size == others.size and every i, value in values {
    identical(value, others[i]) or (value >= limit and others[i] >= limit)
  }
}

pub proof fn how_a_timeout_is_recorded_makes_no_difference(
  before: [F64],
  after: [F64],
  other_before: [F64],
  other_after: [F64],
  significance: F64,
  budgets: [Budget],
  timeout: Timeout,
) {
  require are_the_same_requests(before, other_before, timeout.limit)
  require are_the_same_requests(after, other_after, timeout.limit)

  claim if check_release(before, after, significance, budgets, timeout) returns a {
    check_release(other_before, other_after, significance, budgets, timeout) returns b
      and identical(a, b)
  }

  the_same_requests_are_counted_alike(before, other_before, timeout)
  the_same_requests_are_counted_alike(after, other_after, timeout)
}

proof fn the_same_requests_are_counted_alike(values: [F64], others: [F64], timeout: Timeout) {
  require are_the_same_requests(values, others, timeout.limit)

  claim identical(as_counted(values, timeout), as_counted(others, timeout))
  claim values.count(value => value >= timeout.limit)
    == others.count(value => value >= timeout.limit)
}

pub proof fn a_timeout_that_nothing_reaches_changes_nothing(
  before: [F64],
  after: [F64],
  significance: F64,
  budgets: [Budget],
  timeout: Timeout,
) {
  require every value in before { value < timeout.limit }
  require every value in after { value < timeout.limit }

  claim if check_release(before, after, significance, budgets) returns plain
      and check_release(before, after, significance, budgets, timeout) returns check {
    check.verdict == plain.verdict and identical(check.assessments, plain.assessments)
  }

  prove identical(as_counted(before, timeout), before)
    and identical(as_counted(after, timeout), after)
  prove before.count(value => value >= timeout.limit) == 0
  prove after.count(value => value >= timeout.limit) == 0
}
