// Holds two samples to one budget.

import ./bounds { Bounds }
import ./budget { Budget }
import ./capped { CappedSample, Ranks, Times }
import ./percentiles { value_at }
import ./places { Row, likely_pairs }
import ./sample { is_percentile }

// `unclear` means that the range allows for both of the others.
pub type Outcome = over | within | unclear

pub type Assessment {
  pub readonly budget: Budget,
  // The budget's percentile of each sample.
  pub readonly before: F64,
  pub readonly after: F64,
  pub readonly shift: F64,
  // The shift as a percentage of `before`, if that's above zero.
  pub readonly shift_percentage: F64?,
  pub readonly allowance: F64,
  // How far the percentile went in the limited direction, less the allowance.
  pub readonly excess: F64,
  // The range for the true excess. An end is infinite where the samples don't bound it.
  pub readonly low: F64,
  pub readonly high: F64,
  pub readonly outcome: Outcome,
  // The range would be endless even if every request had finished.
  pub readonly has_too_few_values: Bool,
  // It's unclear, and some times for the timed-out requests would have made it over or within.
  pub readonly has_too_many_timeouts: Bool,
  // The range is wider than it would be had the timed-out requests taken just the timeout.
  pub readonly is_widened_by_timeouts: Bool,
}
  claim @shift == @after - @before and @low <= @excess <= @high
  claim @allowance >= @budget.amount
  claim if @excess > 0.0 {
    if @budget.direction == :rise { @after > @before } else { @after < @before }
  }
  claim (@shift_percentage is not none) == (@before > 0.0)
  claim (@outcome == :over) == (@low > 0.0 and @high > 0.0)
  claim (@outcome == :within) == (@low <= 0.0 and @high <= 0.0)
  claim if @has_too_many_timeouts { @outcome == :unclear }

pub spec fn Assessment.is_between(self, before: [F64], after: [F64]) -> Bool {
  is_percentile(@before, before, @budget.percentile)
    and is_percentile(@after, after, @budget.percentile)
}

// `log_level` is the log of the chance that the range may miss the true excess.
pub fn assess(
  budget: Budget,
  before: CappedSample,
  after: CappedSample,
  log_level: F64,
) -> Assessment {
  proved require budget.is_valid()

  claim identical(result.budget, budget)
    and result.is_between(before.sample.values, after.sample.values)

  start = value_at(before.sample, budget.percentile)
  end = value_at(after.sample, budget.percentile)
  excess = budget.excess(start, end)

  regions = likely_regions(budget, before.size(), after.size(), log_level)
  has_timeouts = before.timed_out > 0 or after.timed_out > 0
  at_the_timeout = range_of(budget, excess, regions, before.at_quickest(), after.at_quickest())
  range = if has_timeouts {
    range_of(budget, excess, regions, before.as_known(), after.as_known())
  } else {
    at_the_timeout
  }

  outcome = outcome_of(range)
  Assessment {
    budget,
    before: start,
    after: end,
    shift: end - start,
    shift_percentage: if start > 0.0 { as_percentage(end - start, start) } else { none },
    allowance: budget.allowance(start),
    excess,
    low: range.low,
    high: range.high,
    outcome,
    has_too_few_values: at_the_timeout.is_endless(),
    has_too_many_timeouts: outcome == :unclear
      and has_timeouts
      and could_settle(budget, regions, before, after),
    is_widened_by_timeouts: range.reaches_beyond(at_the_timeout),
  }
}

fn outcome_of(range: Bounds) -> Outcome {
  if range.low > 0.0 { :over } else if range.high <= 0.0 { :within } else { :unclear }
}

// A stretch of each sample, in which the two true percentiles could lie together.
data Region { before: Ranks, after: Ranks }

// The true percentiles lie in one of these, but for a chance of at most the level.
//
// A fall's rows go by the sample after. They cover the same pairs as a rise's would, but this way a
// fall rounds just as a rise does with the samples swapped.
fn likely_regions(budget: Budget, before: Size, after: Size, log_level: F64) -> List<Region> {
  match budget.direction {
    :rise => likely_pairs(budget.percentile, before, after, log_level)
      .map(row => Region { before: first_ranks(row), after: second_ranks(row) })
    :fall => likely_pairs(budget.percentile, after, before, log_level)
      .map(row => Region { before: second_ranks(row), after: first_ranks(row) })
  }
}

// With k of a sample's values below it, a true percentile lies from the kth value to the next.
fn first_ranks(row: Row) -> Ranks { Ranks { first: row.count, last: row.count + 1 } }

fn second_ranks(row: Row) -> Ranks { Ranks { first: row.least, last: row.most + 1 } }

// A budget's range: every excess that a likely region allows, and the measured one.
fn range_of(
  budget: Budget,
  measured: F64,
  regions: [Region],
  before: Times,
  after: Times,
) -> Bounds {
  claim measured.is_nan() or result.low <= measured <= result.high

  var likely = Bounds { low: F64.infinity(), high: -F64.infinity() }
  for region in regions {
    here = excess_between(budget, before.between(region.before), after.between(region.after))
    likely = Bounds { low: min(likely.low, here.low), high: max(likely.high, here.high) }
  }

  var range = Bounds.exactly(measured)
  range.cover(likely)
  range
}

// An excess goes only one way as the value before grows, and the other way as the value after does.
// So its own bounds are at two opposite corners of theirs.
fn excess_between(budget: Budget, before: Bounds, after: Bounds) -> Bounds {
  furthest_up = budget.excess(before.low, after.high)
  furthest_down = budget.excess(before.high, after.low)
  match budget.direction {
    :rise => Bounds { low: furthest_down, high: furthest_up }
    :fall => Bounds { low: furthest_up, high: furthest_down }
  }
}

// Whether some times for the timed-out requests would make the budget over or within. No times take
// the range further up or down than one sample's quickest against the other's slowest.
fn could_settle(
  budget: Budget,
  regions: [Region],
  before: CappedSample,
  after: CappedSample,
) -> Bool {
  outcome_if(budget, regions, before.at_quickest(), after.at_slowest()) != :unclear
    or outcome_if(budget, regions, before.at_slowest(), after.at_quickest()) != :unclear
}

// The outcome, had the requests finished in these times. They're exact, so `low` is the time.
fn outcome_if(budget: Budget, regions: [Region], before: Times, after: Times) -> Outcome {
  start = before.at_percentile(budget.percentile).low
  end = after.at_percentile(budget.percentile).low
  outcome_of(range_of(budget, budget.excess(start, end), regions, before, after))
}

// Multiplying first makes 29 in 100 come to exactly 29, but can overflow.
fn as_percentage(part: F64, whole: F64) -> F64 {
  if (100.0 * part).is_finite() { 100.0 * part / whole } else { 100.0 * (part / whole) }
}
