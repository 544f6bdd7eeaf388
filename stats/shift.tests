import random
import ./helpers { all_deals, ramp }

fn curve_of(before: [F64], after: [F64], significance: F64 = 0.05) -> ShiftCurve {
  curve_between(Sample(before, :before), Sample(after, :after), significance)
}

test "a percentile outside 0 to 100 is refused" {
  expect curve_of([1.0], [2.0]).at(each(-0.1, 100.1, F64.nan())) fails :bad_percentile(_)
}

test "the points reach as far into the tails as the smaller sample does" {
  expect curve_of(ramp(199), ramp(1000)).points().map(point => point.percentile) == ramp(99, 1.0)
  expect curve_of(ramp(1000), ramp(199)).points().map(point => point.percentile) == ramp(99, 1.0)
  expect curve_of(ramp(2000), ramp(20_000)).points().map(point => point.percentile)
    == [0.05, 0.1, 0.2, 0.5] + ramp(99, 1.0) + [99.5, 99.8, 99.9, 99.95]
}

test "adding to every value moves the median by that much" {
  (added, movement) = each((50.0, Movement.up), (-50.0, Movement.down), (5.0, Movement.unclear))
  median = curve_of(ramp(100, 1.0), ramp(100, 1.0 + added)).at(50.0)
  expect (median.before, median.after, median.shift) == (50.0, 50.0 + added, added)
  expect median.movement == movement and median.low < added < median.high
}

test "samples that are too small to tell have an endless band" {
  for point in curve_of([1.0, 2.0], [100.0, 200.0]).points() {
    expect (point.low, point.high, point.movement) == (-F64.infinity(), F64.infinity(), :unclear)
  }
}

test "a band that only touches zero hasn't moved" {
  median = curve_of(List.filled(50, 7.0), List.filled(50, 7.0)).at(50.0)
  expect (median.low, median.high, median.movement) == (0.0, 0.0, :unclear)
}

test "the band is where the deals that aren't significant put each value" {
  (size, other) = each((4, 6), (7, 3), (5, 5))
  significance = each(0.05, 0.3)
  accepted = all_deals(ramp(size + other), size)
    .filter(((a, b)) => weighted_gap.run(helpers.curves_of(a, b)).probability.value > significance)

  // Each value of this `after` is its own rank, and nothing is taken off it.
  curve = curve_of(List.filled(size, 0.0), ramp(other, 1.0), significance)
  for i in 0..size {
    below = accepted.map(((a, b)) => b.count(value => value < a[i])).sorted()
    (fewest, most) = (below[0], below[below.size - 1])
    band = curve.band_at_sample_percentile(100.0 * F64(i + 1) / F64(size))
    expect band.low == if fewest == 0 { -F64.infinity() } else { F64(fewest) }
    expect band.high == if most == other { F64.infinity() } else { F64(most + 1) }
  }
}

// The log likelihood of a count, if each value has this chance of being counted.
fn log_likelihood(count: Int, size: Int, chance: F64) -> F64 {
  counted = if count == 0 { 0.0 } else { F64(count) * chance.ln() }
  if count == size { counted } else { counted + F64(size - count) * (1.0 - chance).ln() }
}

// How much better a count fits its own height than this one.
fn plain_misfit(count: Int, size: Int, height: F64) -> F64 {
  log_likelihood(count, size, F64(count) / F64(size)) - log_likelihood(count, size, height)
}

// How much better i of m and j of n fit two heights than one.
fn plain_gap(i: Int, m: Int, j: Int, n: Int) -> F64 {
  height = F64(i + j) / F64(m + n)
  plain_misfit(i, m, height) + plain_misfit(j, n, height)
}

// The ends of the band, from trying every pair of counts.
fn plain_band(before: [F64], after: [F64], percentile: Int, significance: F64) -> (F64, F64) {
  (m, n) = (before.size, after.size)
  critical = critical_value(Counts { before: m, after: n }, significance)
  xs = [-F64.infinity()] + before.sorted() + [F64.infinity()]
  ys = [-F64.infinity()] + after.sorted() + [F64.infinity()]
  rank = max((percentile * m).ceil_div(100), 1)
  shift = ys[max((percentile * n).ceil_div(100), 1)] - xs[rank]
  var low = shift, high = shift

  // The sample's own percentile, with j of `after` below it, opens no gap just above or just below.
  for j in 0..=n {
    if plain_gap(rank, m, j, n) < critical { low = min(low, ys[j] - xs[rank]) }

    if plain_gap(rank - 1, m, j, n) < critical { high = max(high, ys[j + 1] - xs[rank]) }
  }

  // The true percentiles, with i and j values below them.
  height = F64(percentile) / 100.0
  x_limit = if m > n { max(critical, critical_misfit(m, significance)) } else { critical }
  y_limit = if n > m { max(critical, critical_misfit(n, significance)) } else { critical }
  for i in 0..=m {
    for j in 0..=n {
      if plain_misfit(i, m, height) / x_limit + plain_misfit(j, n, height) / y_limit < 1.0 {
        low = min(low, ys[j] - xs[i + 1])
        high = max(high, ys[j + 1] - xs[i])
      }
    }
  }

  (low, high)
}

type ModestSize = Int where 1 <= it <= 60

test "both ends of the band match a plain search" (seed: Int, size: ModestSize, other: ModestSize) {
  var rng = random.new(seed)

  // The wider sample decides the ends, so each gets a turn. The narrowest spread makes ties.
  spreads = [3.0, 1e3, 1e5]
  (spread, other_spread) = (spreads[rng.below(3)], spreads[rng.below(3)])
  before = List.filled_by(size, _ => (spread * rng.normal()).round())
  after = List.filled_by(other, _ => (other_spread * rng.normal()).round())
  significance = [0.001, 0.05, 0.5, 0.99][rng.below(4)]

  curve = curve_of(before, after, significance)
  for percentile in [0, 10, 50, 75, 100, rng.below(101)] {
    point = curve.at(F64(percentile))
    expect plain_band(before, after, percentile, significance) == (point.low, point.high)
  }
}

test "ten values say nothing about the 99th percentile, however far they moved" {
  curve = curve_of(ramp(10), ramp(10, 1000.0))
  expect curve.at(60.0).movement == :up and curve.at(99.0).movement == :unclear
}

test "a 90% band holds the true shift at every percentile, in 90% of experiments or more" {
  set_time_limit(120s)
  (size, other) = each((40, 40), (25, 90))
  spread = each(0.01, 1.0, 4.0)

  // `before` is uniform, and `after` has a long tail.
  var rng = random.new(7), misses = 0
  for _ in 0..100 {
    before = List.filled_by(size, _ => rng.float())
    after = List.filled_by(other, _ => -spread * (1.0 - rng.float()).ln())
    is_held = curve_of(before, after, 0.1).points().all(point => {
      height = point.percentile / 100.0
      point.low <= -spread * (1.0 - height).ln() - height <= point.high
    })

    if not is_held { misses += 1 }
  }

  expect misses <= 10
}

// Uniform values are their own true percentiles. The band comes closest to missing on either side
// of one, and most often in the tails.
fn closest_calls(sorted: [F64]) -> List<F64> {
  var percentiles = List<F64>(), depth = 0
  while 2 * depth < sorted.size {
    for value in [sorted[depth], sorted[sorted.size - 1 - depth]] {
      percentiles.extend([value * (1.0 - 1e-9), min(value * (1.0 + 1e-9), 100.0)])
    }

    depth += 1 + depth / 4
  }

  percentiles
}

// A sample that doesn't vary adds no slack to the band, so this is the hardest case for it.
test "a 70% band holds the true shifts as often as it should, if one sample doesn't vary" {
  set_time_limit(120s)
  (size, other) = each((1000, 1), (1000, 3), (3000, 2), (300, 20), (30, 30), (3, 1000), (20, 300))
  is_before = each(true, false)

  var rng = random.new(1), misses = 0
  for _ in 0..300 {
    varied = List.filled_by(size, _ => 100.0 * rng.float()).sorted()
    steady = List.filled(other, 0.0)
    curve = if is_before { curve_of(varied, steady, 0.3) } else { curve_of(steady, varied, 0.3) }
    is_held = closest_calls(varied).all(percentile => {
      point = curve.shift_at(percentile)
      point.low <= (if is_before { -percentile } else { percentile }) <= point.high
    })

    if not is_held { misses += 1 }
  }

  // That's the 90 that are allowed, and three standard deviations of chance.
  expect misses <= 114
}

// Tries every rank, on the narrower of the two bands that make up the caller's.
fn leaves_out_zero(curve: ShiftCurve) -> Bool {
  size = curve.before.values.size
  ramp(size, 1.0).any(rank => {
    band = curve.band_at_sample_percentile(100.0 * rank / F64(size))
    band.low > 0.0 or band.high < 0.0
  })
}

// `compare` forces the band to agree with its verdict, which could hide one that's too narrow.
test "the band leaves out zero just when its test is significant, whether exact or approximate" {
  set_time_limit(120s)
  (size, other) = each((40, 60), (300, 200), (25, 20_000), (20_000, 150), (10_001, 12_000))
  (from, direction) = each((-9.0, 1.0), (-9.0, -1.0), (1.0, 3.0))
  is_rounded = each(false, true)

  var rng = random.new(3)
  added = direction * 4.0 / F64(min(size, other)).sqrt()
  scale = if is_rounded { 5.0 } else { 1e12 }
  before = List.filled_by(size, _ => (scale * rng.normal()).round())
  after = List
    .filled_by(other, _ => rng.normal())
    .map(value => (scale * if value > from { value + added } else { value }).round())

  probability = weighted_gap.run(helpers.curves_of(before, after)).probability
  expect (probability.method == :approximate) == (size + other > 20_000)
  expect not leaves_out_zero(curve_of(before, after, 0.999_999 * probability.value))

  // The band supposes that there are no ties, so with them it may need a more generous level.
  expect is_rounded or leaves_out_zero(curve_of(before, after, 1.000_1 * probability.value))
}

test "holding zero stretches one end of the band, and leaves the shift alone" {
  var curve = curve_of(ramp(100), ramp(100, each(50.0, -50.0)))
  free = curve.at(50.0)
  hold_zero(edit curve)
  held = curve.at(50.0)
  expect (held.low, held.shift, held.high) == (min(free.low, 0.0), free.shift, max(free.high, 0.0))
  expect free.movement != :unclear and curve.moved().is_empty()
}
