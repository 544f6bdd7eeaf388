// Where two sources' true percentiles could lie among their samples' values.
//
// If k of a sample's values fall below the true percentile, it lies from the kth value to the next.
// For independent values from any source, k is binomial. With ties, suppose that they're broken at
// random, which leaves both of those true. So a set of pairs of counts has an exact chance of
// holding the true pair, and nothing here depends on the values.

import ./likelihood { misfit, plausible_counts }
import ./search { turning_point }

// A count is ignored if its misfit is this much more than the level calls for. By Chernoff's bound,
// such counts use under 1e-12 of the level in all.
const negligible_misfit = 30.0

// The part of the level that's kept for those counts, and for rounding.
const margin = 1e-9

// With `count` of the first sample below its percentile, from `least` to `most` of the second are.
pub data Row { count: Int, least: Int, most: Int }

// The pairs of counts that fit best, and just enough of them that the chance of missing the true
// pair is at most the level. That's given by its log, since a share of it may be too small for a
// float. Swapping the sizes gives the same pairs, reversed.
pub fn likely_pairs(percentile: F64, size: Size, other: Size, log_level: F64) -> List<Row> {
  first = places(percentile, size, log_level)
  second = places(percentile, other, log_level)

  // The sums are always made in one order, so that a swap can't change how they round.
  limit = if size <= other { misfit_limit(first, second) } else { misfit_limit(second, first) }

  // Each better place in the first sample leaves room for more of those in the second.
  var rows = List<Row>(), taken = 0, least = other, most = 0
  for place in reverse first {
    while taken < second.size and fit(place, second[taken], limit) {
      least = min(least, second[taken].count)
      most = max(most, second[taken].count)
      taken += 1
    }

    if taken > 0 { rows.push(Row { count: place.count, least, most }) }
  }

  rows
}

// `weight` is the count's chance over the square root of the level. So two weights multiply to a
// share of the level, which doesn't underflow however strict that is.
data Place { count: Int, misfit: F64, weight: F64 }

fn fit(a: Place, b: Place, limit: F64) -> Bool { a.misfit + b.misfit < limit }

// One sample's counts, with the best fit first.
fn places(percentile: F64, size: Size, log_level: F64) -> List<Place> {
  height = percentile / 100.0
  (first, end) = plausible_counts(percentile, size, negligible_misfit - log_level)
  log_chances = binomial_logs(size, height, first, end)
  List
    .filled_by(end - first, i => Place {
      count: first + i,
      misfit: misfit(first + i, size, height),
      weight: (log_chances[i] - log_level / 2.0).exp(),
    })
    .sorted_by(place => place.misfit)
}

// The log of each count's chance, for a range that holds nearly all of it. Going by the ratios of
// neighbors avoids the logs of huge factorials, which would lose most of their digits.
fn binomial_logs(size: Size, height: F64, first: Int, end: Int) -> List<F64> {
  var logs: List<F64> = [0.0], peak = 0.0
  for count in first + 1..end {
    ratio = F64(size - count + 1) / F64(count) * height / (1.0 - height)
    next = logs[logs.size - 1] + ratio.ln()
    logs.push(next)
    peak = max(peak, next)
  }

  log_total = peak + logs.sum(log => (log - peak).exp()).ln()
  logs.map(log => log - log_total)
}

// The least limit at which the pairs that don't fit use no more than the level.
fn misfit_limit(first: [Place], second: [Place]) -> F64 {
  var weight_from = List.filled(second.size + 1, 0.0)
  for i, place in reverse second { weight_from[i] = weight_from[i + 1] + place.weight }

  turning_point(limit => {
    used = first.sum(place => {
      place.weight * weight_from[second.partition_point(other => fit(place, other, limit))]
    })

    used <= 1.0 - margin
  })
}
