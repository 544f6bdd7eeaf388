import math
import ./anderson_darling as ad
import ./helpers { SmallSample, all_deals, curves_of, floats, plain_anderson_darling }

test "with only two values, the limit is the chi-squared test of a 2 by 2 table" {
  before = List.filled(910, 0.0) + List.filled(90, 1.0)
  after = List.filled(880, 0.0) + List.filled(120, 1.0)
  chi_squared = 1999.0 * (910.0 * 120.0 - 880.0 * 90.0).powi(2) / (1e6 * 1790.0 * 210.0)

  curves = curves_of(before, after)
  found = bridge.upper_tail(squares_of(Interleavings(curves)), ad.run(curves).statistic)
  expect found.is_near((chi_squared / 2.0).sqrt().erfc(), 1e-10)
}

test "the mean and the variance are those of every deal" (a: SmallSample, b: SmallSample) {
  // The variance's formula needs four values, and the approximation always has over 40.
  (before, after) = (floats(a) + [2.0], floats(b) + [5.0])
  statistics = all_deals(before + after, before.size).map(((x, y)) => plain_anderson_darling(x, y))
  mean = math.sum(statistics) / F64(statistics.size)
  variance = math.sum_of(statistics, x => (x - mean).powi(2)) / F64(statistics.size)

  interleavings = Interleavings(curves_of(before, after))
  moments = bridge.moments(squares_of(interleavings))
  expect moments.mean.is_near(mean, 1e-12)
  expect variance_over_deals(interleavings.sizes, moments).is_near(variance, 1e-12)
}

test "merging the squares leaves none out" {
  untied = Interleavings.untied(Counts { before: 5000, after: each(5000, 5007) })
  expect bridge.moments(squares_of(untied)).mean.is_near(1.0, 1e-12)
}
