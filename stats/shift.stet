// How far each percentile moved, with a band that holds for all percentiles at once.

import ./bounds { Bounds }
import ./curves { Counts, lead }
import ./likelihood { misfit, plausible_counts }
import ./percentiles { rank_of, ranked, value_at }
import ./problem { Problem }
import ./sample { Sample, is_percentile }
import ./search { first_where }
import ./weighted_gap { critical_misfit, critical_value, log_ratio }

// `unclear` means that the band touches zero. It doesn't mean that the percentile stayed put.
pub type Movement = up | down | unclear

pub type Shift {
  // From 0 to 100.
  pub readonly percentile: F64,
  // That percentile of each sample.
  pub readonly before: F64,
  pub readonly after: F64,
  pub readonly shift: F64,
  // The band. An end is infinite where the samples are too small to bound it.
  pub readonly low: F64,
  pub readonly high: F64,
  pub readonly movement: Movement,
}
  claim @shift == @after - @before and @low <= @shift <= @high
  claim (@movement == :up) == (@low > 0.0 and @high > 0.0)
  claim (@movement == :down) == (@low < 0.0 and @high < 0.0)

pub spec fn Shift.is_between(self, before: [F64], after: [F64]) -> Bool {
  is_percentile(@before, before, @percentile) and is_percentile(@after, after, @percentile)
}

pub type ShiftCurve {
  before: Sample,
  after: Sample,
  // The weighted gap that's significant.
  critical: F64,
  // The misfit at which each sample, by itself, rules out a place for its true percentile.
  before_limit: F64,
  after_limit: F64,
  holds_zero: Bool = false,
}

pub spec fn ShiftCurve.is_between(self, before: [F64], after: [F64]) -> Bool {
  @before.has_percentiles_of(before) and @after.has_percentiles_of(after)
}

pub fn curve_between(take before: Sample, take after: Sample, significance: F64) -> ShiftCurve {
  sizes = Counts { before: before.values.size, after: after.values.size }
  critical = critical_value(sizes, significance)

  // The critical gap goes mostly by the smaller sample. The larger has more places in which to
  // stray from its true curve, which matters if the smaller hardly varies.
  larger_limit = max(critical, critical_misfit(max(sizes.before, sizes.after), significance))
  ShiftCurve {
    before,
    after,
    critical,
    before_limit: if sizes.before > sizes.after { larger_limit } else { critical },
    after_limit: if sizes.after > sizes.before { larger_limit } else { critical },
  }
}

// Stretches the band to zero wherever it falls short, so that no percentile moves.
pub fn hold_zero(edit curve: ShiftCurve) { curve.holds_zero = true }

// Returns the shift at any percentile from 0 to 100.
pub fn ShiftCurve.at(self, percentile: F64) -> Shift fails Problem {
  claim succeeds == (0.0 <= percentile <= 100.0)
  claim if fails problem {
    problem is :bad_percentile(named) and identical(named, percentile)
  }

  if not (0.0 <= percentile <= 100.0) { fail :bad_percentile(percentile) }
  @shift_at(percentile)
}

// Returns the shifts at percentiles 1 to 99, in order. As far as the smaller sample reaches, it
// goes on to 99.5, 99.8, 99.9, 99.95 and so on, and does the same toward 0.
pub fn ShiftCurve.points(self) -> List<Shift> {
  claim every point in result { point.is_between(@before.values, @after.values) }
  claim if @holds_zero {
    every point in result { point.movement == :unclear }
  }

  tails = tail_odds(min(@before.values.size, @after.values.size))
  lower = tails.reversed().map(one_in => 100.0 / F64(one_in))
  whole = List.filled_by(99, i => F64(i + 1))
  upper = tails.map(one_in => 100.0 * F64(one_in - 1) / F64(one_in))
  (lower + whole + upper).map(percentile => @shift_at(percentile))
}

// 200, 500, 1,000, 2,000 and so on, up to the size.
fn tail_odds(size: Size) -> List<Int> {
  var odds = List<Int>(), decade = 100
  while decade < size {
    odds.extend([2 * decade, 5 * decade, 10 * decade])
    decade *= 10
  }

  odds.filter(one_in => one_in <= size)
}

// Returns those of `points` whose whole band lies on one side of zero.
pub fn ShiftCurve.moved(self) -> List<Shift> {
  claim every point in result {
    0.0 < point.low <= point.high or point.low <= point.high < 0.0
  }

  claim result.size == @points().count(point => point.low > 0.0 or point.high < 0.0)
  claim identical(result, @points().filter(point => point.movement != :unclear))
  claim if @holds_zero { result.is_empty() }

  @points().filter(point => point.movement != :unclear)
}

fn ShiftCurve.shift_at(self, percentile: F64) -> Shift {
  claim identical(result.percentile, percentile)
  claim result.is_between(@before.values, @after.values)
  claim if @holds_zero { result.movement == :unclear }

  before = value_at(@before, percentile)
  after = value_at(@after, percentile)
  shift = after - before

  var band = Bounds.exactly(shift)
  band.cover(@band_at_sample_percentile(percentile))
  @cover_true_percentile(edit band, percentile)
  if @holds_zero { band.cover(Bounds.exactly(0.0)) }

  Bounds { low, high } = band
  movement: Movement = if low > 0.0 { :up } else if high < 0.0 { :down } else { :unclear }
  Shift { percentile, before, after, shift, low, high, movement }
}

// The band of Doksum and Sievers (1976): wherever this value of `before` could be moved to among
// those of `after`, without opening a critical gap. This is the part that limits false alarms.
fn ShiftCurve.band_at_sample_percentile(self, percentile: F64) -> Bounds {
  sizes = Counts { before: @before.values.size, after: @after.values.size }
  rank = rank_of(percentile, sizes.before)
  lowest = first_where(0, sizes.after, after => {
    seen = Counts { before: rank, after }
    lead(sizes, seen) <= 0 or log_ratio(sizes, seen) < @critical
  })

  highest = first_where(1, sizes.after + 1, after => {
    seen = Counts { before: rank - 1, after }
    lead(sizes, seen) < 0 and log_ratio(sizes, seen) >= @critical
  })

  start = ranked(@before, rank)
  Bounds { low: ranked(@after, lowest) - start, high: ranked(@after, highest) - start }
}

// That band is for the shift at the sample's own percentile, which is only near the true one. If
// the spread has changed, the two shifts can be far apart. So this also covers each pair of places
// where the true percentiles could be, which is where the two misfits, as shares of their limits,
// add up to less than 1.
fn ShiftCurve.cover_true_percentile(self, edit band: Bounds, percentile: F64) {
  (first, end) = plausible_counts(percentile, @before.values.size, @before_limit)
  for count in first..end {
    used = misfit(count, @before.values.size, percentile / 100.0) / @before_limit
    allowance = (1.0 - used) * @after_limit
    (lowest, highest) = plausible_counts(percentile, @after.values.size, allowance)
    if lowest == highest { continue }

    low = ranked(@after, lowest) - ranked(@before, count + 1)
    high = ranked(@after, highest) - ranked(@before, count)
    band.cover(Bounds { low, high })
  }
}
