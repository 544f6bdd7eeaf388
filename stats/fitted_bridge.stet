// Anderson-Darling's approximation for a pool with no large tie. It fits a Brownian bridge to the
// pool, and says how far into the tail that can be trusted.

import ./bridge { Moments, Square }
import ./curves { Counts }
import ./interleavings { Interleavings }
import ./probability { Chance }

// The bridge merges neighboring values into about this many squares, since finding their
// tail takes dozens of passes over them.
const max_squares = 1024

// Replaces the gap between the curves with a Brownian bridge that has the same covariances.
pub fn share_by_bridge(interleavings: Interleavings, statistic: F64) -> Chance {
  squares = squares_of(interleavings)
  moments = bridge.moments(squares)

  // That gets the statistic's mean right, but not its variance, so the statistic is stretched about
  // its mean. A line can overdo that, and so can a power, so take the one that raises fewer alarms.
  stretch = (moments.variance / variance_of(interleavings)).sqrt()
  relative = statistic / moments.mean
  stretched = moments.mean * min(1.0 + (relative - 1.0) * stretch, relative.pow(stretch))
  bridge.upper_tail(squares, stretched)
}

// Below this, `share_by_bridge` is too rough to base a verdict on. A tie multiplies its term by its
// size. If that term turns on only a few values, the statistic has rare jumps that a Brownian
// bridge doesn't. The numbers here were chosen against the true false alarm rates of tied pools.
pub fn least_trusted(interleavings: Interleavings) -> Chance {
  sizes = interleavings.sizes
  last_stop = interleavings.run_from_front(interleavings.stops.size - 1).dealt
  var roughest = 0.0
  for index, stop in interleavings.stops {
    tied = interleavings.run_from_front(index).tied
    if tied == 1 { continue }

    // A tie at the top has no term, but leaves the statistic to the values below it.
    below = min(stop, last_stop)
    deciding = F64(sizes.before * min(below, sizes.total() - below)) / F64(sizes.total())
    share = min(F64(tied) / F64(last_stop), 1.0)
    roughest = max(roughest, share * min(3.0 / deciding, 1.0).powi(2))
  }

  roughest / 3.0
}

// The statistic's variance, erring on the large side. It can't come from the merged squares, since
// all of it may be in the very ends of a lopsided pool.
fn variance_of(interleavings: Interleavings) -> F64 {
  total = interleavings.sizes.total()
  moments = bridge.moments(squares_of(interleavings, most: total))

  // A time near 1 has few digits for what's left of it. If the statistic hardly varies, that error
  // could take the variance to zero or below.
  rounding = 2.0 * F64(total) * F64.epsilon() * moments.variance
  variance_over_deals(interleavings.sizes, moments) + rounding
}

// The statistic's true variance, from the fourth moments of sampling without replacement.
// `cumulant` and `pairs` are the polykays k4 and k22 of the samples' labels, over k2 squared.
fn variance_over_deals(sizes: Counts, moments: Moments) -> F64 {
  require sizes.total() >= 4

  n = F64(sizes.total())
  kurtosis = n * n / F64(sizes.before * sizes.after) - 3.0
  scale = (n - 1.0) / (n * (n - 2.0) * (n - 3.0))
  cumulant = scale * n * ((n + 1.0) * kurtosis - 3.0 * (n - 1.0))
  pairs = scale * (n * n - 3.0 * n + 3.0 - (n - 1.0) * kurtosis)
  (pairs - 1.0) * moments.mean.powi(2)
    + pairs * moments.variance
    + cumulant * moments.own_variance / n
}

// One square for each stop but the last, or about `most` if that's fewer.
fn squares_of(interleavings: Interleavings, most: Int = max_squares) -> List<Square> {
  total = interleavings.sizes.total()
  inner_stops = interleavings.stops[..interleavings.stops.size - 1]
  last_stop = inner_stops.last() else return []

  var squares = List<Square>(), covered = 0
  for stop in inner_stops {
    if (stop - covered) * most < last_stop and stop < last_stop { continue }
    time = F64(stop) / F64(total)
    squares.push(Square {
      time,
      weight: F64(stop - covered) / F64(total - 1) / (time * (1.0 - time)),
    })

    covered = stop
  }

  squares
}
