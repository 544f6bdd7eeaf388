// The Anderson-Darling test, which adds up the squared gaps between the curves, and gives those in
// the tails more weight.

part proofs/anderson_darling

import math
import ./bridge { Moments, Square }
import ./bundles
import ./curves { Counts, Curves, lead }
import ./halves
import ./interleavings { Interleavings, a_swap_keeps_the_interleavings }
import ./probability { Chance, Probability }
import ./spans { spans_of }

// The bridge merges neighboring values into about this many squares, since finding their
// tail takes dozens of passes over them.
const max_squares = 1024

// Statistics that differ by less than this share are taken to be equal but for rounding.
const rounding_allowance = 1e-12

pub data AndersonDarling {
  // A², as in equation 6 of Scholz and Stephens (1987). It's about 1 on average if nothing changed.
  statistic: F64,
  probability: Probability,
}

pub fn run(curves: Curves) -> AndersonDarling {
  statistic = statistic_of(curves)
  AndersonDarling { statistic, probability: probability_of(Interleavings(curves), statistic) }
}

fn statistic_of(curves: Curves) -> F64 { math.sum(terms_of(curves)) }

fn terms_of(curves: Curves) -> List<F64> {
  List.filled_by(curves.steps.size, i => {
    dealt = if i == 0 { 0 } else { curves.steps[i - 1].total() }
    term(curves.sizes, curves.steps[i], curves.steps[i].total() - dealt)
  })
}

// What a run of tied values adds to the statistic, if it ends with these counts.
pub fn term(sizes: Counts, seen: Counts, tied: Int) -> F64 {
  unseen = sizes.total() - seen.total()
  if unseen == 0 { return 0.0 }

  scale = F64(sizes.before * sizes.after) * F64(seen.total() * unseen)
  F64(tied) * F64(lead(sizes, seen).abs()).powi(2) / scale
}

fn probability_of(interleavings: Interleavings, statistic: F64) -> Probability {
  exact_probability(interleavings, statistic) else approximate_probability(interleavings, statistic)
}

// The least statistic that counts as being as extreme as this one.
pub fn least_equal_to(statistic: F64) -> F64 { statistic * (1.0 - rounding_allowance) }

fn exact_probability(interleavings: Interleavings, statistic: F64) -> Probability? {
  threshold = least_equal_to(statistic)
  sizes = interleavings.sizes
  halves.share_adding_up_to(interleavings, threshold, (seen, tied) => term(sizes, seen, tied))
}

fn approximate_probability(interleavings: Interleavings, statistic: F64) -> Probability {
  value = if has_large_tie(interleavings) {
    share_by_bundles(interleavings, statistic)
  } else {
    share_by_bridge(interleavings, statistic)
  }

  Probability { value, method: :approximate }
}

// One value beyond a tie can add the tie's size, over the smaller sample's, to the statistic. A
// Brownian bridge has no such jumps, so beside a large tie it can be wrong by any factor.
pub fn has_large_tie(interleavings: Interleavings) -> Bool {
  large = max(4, interleavings.sizes.before.ceil_div(100))
  for index in 0..interleavings.stops.size {
    if interleavings.run_from_front(index).tied >= large { return true }
  }

  false
}

fn share_by_bundles(interleavings: Interleavings, statistic: F64) -> Chance {
  // Many deals can have just this statistic, and a span of millions of terms rounds by more than
  // `least_equal_to` allows.
  threshold = statistic * (1.0 - 1e-10)
  sizes = interleavings.sizes
  spans = spans_of(interleavings)
  bundles.share_adding_up_to(spans.map(span => span.run), sizes, threshold, (index, start, end) => {
    spans[index].mean_sum(sizes, start, end)
  })
}

// Replaces the gap between the curves with a Brownian bridge that has the same covariances.
fn share_by_bridge(interleavings: Interleavings, statistic: F64) -> Chance {
  squares = squares_of(interleavings)
  moments = bridge.moments(squares)

  // That gets the statistic's mean right, but not its variance, so the statistic is stretched about
  // its mean. A line can overdo that, and so can a power, so take the one that raises fewer alarms.
  stretch = (moments.variance / variance_of(interleavings)).sqrt()
  relative = statistic / moments.mean
  stretched = moments.mean * min(1.0 + (relative - 1.0) * stretch, relative.pow(stretch))
  bridge.upper_tail(squares, stretched)
}

// Below this, `share_by_bridge` is too rough to base a verdict on. A tie multiplies its term by its
// size. If that term turns on only a few values, the statistic has rare jumps that a Brownian
// bridge doesn't. The numbers here were chosen against the true false alarm rates of tied pools.
pub fn least_trusted(interleavings: Interleavings) -> Chance {
  sizes = interleavings.sizes
  last_stop = interleavings.run_from_front(interleavings.stops.size - 1).dealt
  var roughest = 0.0
  for index, stop in interleavings.stops {
    tied = interleavings.run_from_front(index).tied
    if tied == 1 { continue }

    // A tie at the top has no term, but leaves the statistic to the values below it.
    below = min(stop, last_stop)
    deciding = F64(sizes.before * min(below, sizes.total() - below)) / F64(sizes.total())
    share = min(F64(tied) / F64(last_stop), 1.0)
    roughest = max(roughest, share * min(3.0 / deciding, 1.0).powi(2))
  }

  roughest / 3.0
}

// The statistic's variance, erring on the large side. It can't come from the merged squares: all of
// it may be in a few values beside a large tie, or in the very ends of a lopsided pool.
fn variance_of(interleavings: Interleavings) -> F64 {
  total = interleavings.sizes.total()
  moments = bridge.moments(squares_of(interleavings, most: total))

  // A time near 1 has few digits for what's left of it. If the statistic hardly varies, that error
  // could take the variance to zero or below.
  rounding = 2.0 * F64(total) * F64.epsilon() * moments.variance
  variance_over_deals(interleavings.sizes, moments) + rounding
}

// The statistic's true variance, from the fourth moments of sampling without replacement.
// `cumulant` and `pairs` are the polykays k4 and k22 of the samples' labels, over k2 squared.
fn variance_over_deals(sizes: Counts, moments: Moments) -> F64 {
  require sizes.total() >= 4

  n = F64(sizes.total())
  kurtosis = n * n / F64(sizes.before * sizes.after) - 3.0
  scale = (n - 1.0) / (n * (n - 2.0) * (n - 3.0))
  cumulant = scale * n * ((n + 1.0) * kurtosis - 3.0 * (n - 1.0))
  pairs = scale * (n * n - 3.0 * n + 3.0 - (n - 1.0) * kurtosis)
  (pairs - 1.0) * moments.mean.powi(2)
    + pairs * moments.variance
    + cumulant * moments.own_variance / n
}

// One square for each stop but the last, or about `most` if that's fewer.
fn squares_of(interleavings: Interleavings, most: Int = max_squares) -> List<Square> {
  total = interleavings.sizes.total()
  inner_stops = interleavings.stops[..interleavings.stops.size - 1]
  last_stop = inner_stops.last() else return []

  var squares = List<Square>(), covered = 0
  for stop in inner_stops {
    if (stop - covered) * most < last_stop and stop < last_stop { continue }
    time = F64(stop) / F64(total)
    squares.push(Square {
      time,
      weight: F64(stop - covered) / F64(total - 1) / (time * (1.0 - time)),
    })

    covered = stop
  }

  squares
}
