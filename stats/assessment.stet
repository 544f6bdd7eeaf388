// Holds two samples to one budget.

import ./budget { Budget }
import ./percentiles { ranked, value_at }
import ./places { Row, likely_pairs }
import ./sample { Sample, is_percentile }
import ./timeout { Timeout }

// `unclear` means that the range allows for both of the others.
pub type Outcome = over | within | unclear

pub type Assessment {
  pub readonly budget: Budget,
  // The budget's percentile of each sample.
  pub readonly before: F64,
  pub readonly after: F64,
  pub readonly shift: F64,
  // The shift as a percentage of `before`, if that's above zero.
  pub readonly shift_percentage: F64?,
  pub readonly allowance: F64,
  // How far the percentile went in the limited direction, less the allowance.
  pub readonly excess: F64,
  // The range for the true excess. An end is infinite where the samples don't bound it.
  pub readonly low: F64,
  pub readonly high: F64,
  pub readonly outcome: Outcome,
  // The range would be endless even if every request had finished.
  pub readonly has_too_few_values: Bool,
  // It's unclear, and some times for the timed-out requests would have made it over or within.
  pub readonly has_too_many_timeouts: Bool,
  // The range is wider than it would be had the timed-out requests taken just the timeout.
  pub readonly is_widened_by_timeouts: Bool,
}
  claim @shift == @after - @before and @low <= @excess <= @high
  claim @allowance >= @budget.amount
  claim if @excess > 0.0 {
    if @budget.direction == :rise { @after > @before } else { @after < @before }
  }
  claim (@shift_percentage is not none) == (@before > 0.0)
  claim (@outcome == :over) == (@low > 0.0 and @high > 0.0)
  claim (@outcome == :within) == (@low <= 0.0 and @high <= 0.0)
  claim if @has_too_many_timeouts { @outcome == :unclear }

pub spec fn Assessment.is_between(self, before: [F64], after: [F64]) -> Bool {
  is_percentile(@before, before, @budget.percentile)
    and is_percentile(@after, after, @budget.percentile)
}

// `log_level` is the log of the chance that the range may miss the true excess. If there's a
// timeout, the samples are already capped at it.
pub fn assess(
  budget: Budget,
  before: Sample,
  after: Sample,
  log_level: F64,
  timeout: Timeout? = none,
) -> Assessment {
  proved require budget.is_valid()

  claim identical(result.budget, budget) and result.is_between(before.values, after.values)

  start = value_at(before, budget.percentile)
  end = value_at(after, budget.percentile)
  excess = budget.excess(start, end)

  // Taken this way round, a fall is the very same calculation as a rise with the samples swapped.
  (size, other) = budget.direction.upward(before.values.size, after.values.size)
  rows = likely_pairs(budget.percentile, size, other, log_level)
  evidence = Evidence { budget, before, after, rows, timeout }
  at_face_value = holding(excess, evidence.true_excess(:shortest, :shortest))
  (low, high) = if timeout is none {
    at_face_value
  } else {
    holding(excess, evidence.true_excess(:unknown, :unknown))
  }

  outcome = outcome_of((low, high))
  Assessment {
    budget,
    before: start,
    after: end,
    shift: end - start,
    shift_percentage: if start > 0.0 { as_percentage(end - start, start) } else { none },
    allowance: budget.allowance(start),
    excess,
    low,
    high,
    outcome,
    has_too_few_values: not at_face_value.0.is_finite() or not at_face_value.1.is_finite(),
    has_too_many_timeouts: outcome == :unclear and timeout is not none and evidence.could_settle(),
    is_widened_by_timeouts: low < at_face_value.0 or high > at_face_value.1,
  }
}

fn outcome_of(range: (F64, F64)) -> Outcome {
  (low, high) = range
  if low > 0.0 { :over } else if high <= 0.0 { :within } else { :unclear }
}

// Stretches the range as far as it takes to hold the measured excess.
fn holding(excess: F64, range: (F64, F64)) -> (F64, F64) {
  (least, most) = range
  (if least < excess { least } else { excess }, if most > excess { most } else { excess })
}

// What a budget's range is worked out from. Each row counts first in the sample that's lower if the
// percentile went in the limited direction.
data Evidence {
  budget: Budget,
  before: read Sample,
  after: read Sample,
  rows: [Row],
  timeout: Timeout?,
}

// How long one sample's timed-out requests are taken to have needed: just the timeout, as long as a
// float allows, or anything from the timeout up.
type Needed = shortest | longest | unknown

// Whether some times for the timed-out requests would make the budget over or within. An excess
// goes only one way as a time before grows, and the other way as a time after does. So no times
// take the range further up or down than these two extremes.
fn Evidence.could_settle(self) -> Bool {
  @outcome_if(:shortest, :longest) != :unclear or @outcome_if(:longest, :shortest) != :unclear
}

fn Evidence.outcome_if(self, needed_before: Needed, needed_after: Needed) -> Outcome {
  start = @at_least(value_at(@before, @budget.percentile), needed_before)
  end = @at_least(value_at(@after, @budget.percentile), needed_after)
  outcome_of(holding(@budget.excess(start, end), @true_excess(needed_before, needed_after)))
}

// The least and the most that the excess can be, wherever the true percentiles are likely to lie.
fn Evidence.true_excess(self, needed_before: Needed, needed_after: Needed) -> (F64, F64) {
  (needed_lower, needed_higher) = @budget.direction.upward(needed_before, needed_after)
  (lower, higher) = match @budget.direction {
    :rise => (@before, @after)
    :fall => (@after, @before)
  }

  var least = F64.infinity(), most = -F64.infinity()
  for row in @rows {
    bottom_of_lower = @at_least(ranked(lower, row.count), needed_lower)
    top_of_lower = @at_most(ranked(lower, row.count + 1), needed_lower)
    bottom_of_higher = @at_least(ranked(higher, row.least), needed_higher)
    top_of_higher = @at_most(ranked(higher, row.most + 1), needed_higher)
    least = min(least, excess_at(@budget, top_of_lower, bottom_of_higher))
    most = max(most, excess_at(@budget, bottom_of_lower, top_of_higher))
  }

  (least, most)
}

// The least time that a capped value stands for.
fn Evidence.at_least(self, value: F64, needed: Needed) -> F64 {
  if needed == :longest and @is_timed_out(value) { F64.max_value() } else { value }
}

// The most time that it stands for.
fn Evidence.at_most(self, value: F64, needed: Needed) -> F64 {
  if needed == :unknown and @is_timed_out(value) {
    F64.infinity()
  } else {
    @at_least(value, needed)
  }
}

// Infinity here is no request, but the end of the places beyond a sample's last value.
fn Evidence.is_timed_out(self, value: F64) -> Bool {
  value.is_finite() and @timeout is some(given) and given.is_reached_by(value)
}

fn excess_at(budget: Budget, lower: F64, higher: F64) -> F64 {
  (before, after) = budget.direction.upward(lower, higher)
  budget.excess(before, after)
}

// Multiplying first makes 29 in 100 come to exactly 29, but can overflow.
fn as_percentage(part: F64, whole: F64) -> F64 {
  if (100.0 * part).is_finite() { 100.0 * part / whole } else { 100.0 * (part / whole) }
}
