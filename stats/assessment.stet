// Holds two samples to one budget.

import ./budget { Budget }
import ./places { likely_pairs }
import ./sample { Sample, is_percentile }
import ./shift { ranked, value_at }
import ./timeout { Timeout }

// `unclear` means that the range allows for both of the others.
pub type Outcome = over | within | unclear

pub type Assessment {
  pub readonly budget: Budget,
  // The budget's percentile of each sample.
  pub readonly before: F64,
  pub readonly after: F64,
  pub readonly shift: F64,
  // The shift as a percentage of `before`, if that's above zero.
  pub readonly shift_percentage: F64?,
  pub readonly allowance: F64,
  // How far the percentile went in the limited direction, less the allowance.
  pub readonly excess: F64,
  // The range for the true excess. An end is infinite where the samples don't bound it.
  pub readonly low: F64,
  pub readonly high: F64,
  pub readonly outcome: Outcome,
  // The range would be endless even if every request had finished.
  pub readonly has_too_few_values: Bool,
  // The range is wider for not knowing how long the timed-out requests needed.
  pub readonly has_too_many_timeouts: Bool,
}
  claim @shift == @after - @before and @low <= @excess <= @high
  claim @allowance >= @budget.amount
  claim if @excess > 0.0 {
    if @budget.direction == :rise { @after > @before } else { @after < @before }
  }
  claim (@shift_percentage is not none) == (@before > 0.0)
  claim (@outcome == :over) == (@low > 0.0 and @high > 0.0)
  claim (@outcome == :within) == (@low <= 0.0 and @high <= 0.0)

pub spec fn Assessment.is_between(self, before: [F64], after: [F64]) -> Bool {
  is_percentile(@before, before, @budget.percentile)
    and is_percentile(@after, after, @budget.percentile)
}

// `log_level` is the log of the chance that the range may miss the true excess. If there's a
// timeout, the samples are already capped at it.
pub fn assess(
  budget: Budget,
  before: Sample,
  after: Sample,
  log_level: F64,
  timeout: Timeout? = none,
) -> Assessment {
  proved require budget.is_valid()

  claim identical(result.budget, budget) and result.is_between(before.values, after.values)

  start = value_at(before, budget.percentile)
  end = value_at(after, budget.percentile)
  excess = budget.excess(start, end)
  at_face_value = holding(excess, true_excess(budget, before, after, log_level, none))
  (low, high) = if timeout is none {
    at_face_value
  } else {
    holding(excess, true_excess(budget, before, after, log_level, timeout))
  }

  Assessment {
    budget,
    before: start,
    after: end,
    shift: end - start,
    shift_percentage: if start > 0.0 { as_percentage(end - start, start) } else { none },
    allowance: budget.allowance(start),
    excess,
    low,
    high,
    outcome: if low > 0.0 { :over } else if high <= 0.0 { :within } else { :unclear },
    has_too_few_values: not at_face_value.0.is_finite() or not at_face_value.1.is_finite(),
    has_too_many_timeouts: low < at_face_value.0 or high > at_face_value.1,
  }
}

// Stretches the range as far as it takes to hold the measured excess.
fn holding(excess: F64, range: (F64, F64)) -> (F64, F64) {
  (least, most) = range
  (if least < excess { least } else { excess }, if most > excess { most } else { excess })
}

// The least and the most that the excess can be, wherever the true percentiles are likely to lie.
fn true_excess(
  budget: Budget,
  before: Sample,
  after: Sample,
  log_level: F64,
  timeout: Timeout?,
) -> (F64, F64) {
  // Taken this way round, a fall is the very same calculation as a rise with the samples swapped.
  (lower, higher) = match budget.direction {
    :rise => (before, after)
    :fall => (after, before)
  }

  var least = F64.infinity(), most = -F64.infinity()
  for row in likely_pairs(budget.percentile, lower.values.size, higher.values.size, log_level) {
    top_of_lower = upper_bound(lower, row.count + 1, timeout)
    top_of_higher = upper_bound(higher, row.most + 1, timeout)
    least = min(least, excess_at(budget, top_of_lower, ranked(higher, row.least)))
    most = max(most, excess_at(budget, ranked(lower, row.count), top_of_higher))
  }

  (least, most)
}

// A request that timed out may have needed any longer time, so it's only a lower bound.
fn upper_bound(sample: Sample, rank: Int, timeout: Timeout?) -> F64 {
  value = ranked(sample, rank)
  if timeout is some(given) and given.is_reached_by(value) { F64.infinity() } else { value }
}

fn excess_at(budget: Budget, lower: F64, higher: F64) -> F64 {
  (before, after) = budget.direction.upward(lower, higher)
  budget.excess(before, after)
}

// Multiplying first makes 29 in 100 come to exactly 29, but can overflow.
fn as_percentage(part: F64, whole: F64) -> F64 {
  if (100.0 * part).is_finite() { 100.0 * part / whole } else { 100.0 * (part / whole) }
}
