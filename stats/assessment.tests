import random
import ./budget { Direction }
import ./capped { CappedSamples }
import ./helpers { SmallSample, floats, ramp }
import ./timeout { Timeout }

const endless = F64.infinity()

fn assessed(
  budget: Budget,
  before: [F64],
  after: [F64],
  level: F64 = 0.05,
  timeout: Timeout? = none,
) -> Assessment {
  samples = CappedSamples(before, after, timeout)
  assess(budget, samples.before, samples.after, level.ln())
}

// How far the percentile went in the limited direction, less the larger allowance, in plain floats.
fn plain_excess(budget: Budget, before: F64, after: F64) -> F64 {
  went = if budget.direction == :rise { after - before } else { before - after }
  went - max(budget.amount, budget.percentage * before / 100.0)
}

type ModestSize = Int where 1 <= it <= 60

// Whatever lies beyond a sample is stood in for by a number that dwarfs its values.
const far = 1e9

fn is_same_end(found: F64, plain: F64) -> Bool {
  if plain.abs() > far / 100.0 { found == plain * endless } else { found.is_near(plain, 1e-6) }
}

// A timed-out request took anything from the timeout up, so both of those extremes are tried.
fn extremes(values: [F64], timeout: Timeout?) -> List<F64> {
  given = timeout else return values
  values.flat_map(value => if value >= given.limit { [given.limit, far] } else { [value, value] })
}

test "both ends match a search of every corner, with or without a timeout" (
  seed: Int,
  size: ModestSize,
  other: ModestSize,
) {
  var rng = random.new(seed)
  (spread, other_spread, amount_step, has_timeout) =
    each((3, 1000, 40, false), (1000, 1000, 40, false), (30, 30, 10, true))
  before = List.filled_by(size, _ => F64(rng.below(spread)))
  after = List.filled_by(other, _ => F64(rng.below(other_spread)))
  timeout: Timeout? = if has_timeout { Timeout(F64(rng.between(1, spread))) } else { none }
  budget = Budget {
    percentile: F64(rng.between(0, 100)),
    direction: each(Direction.all),
    amount: F64(rng.below(3) * amount_step),
    percentage: F64(rng.below(5) * 25),
  }

  found = assessed(budget, before, after, 0.2, timeout)
  xs = [-far] + before.sorted() + [far]
  ys = [-far] + after.sorted() + [far]
  var low = plain_excess(budget, found.before, found.after), high = low
  for row in likely_pairs(budget.percentile, size, other, 0.2.ln()) {
    for x in extremes(xs[row.count..row.count + 2], timeout) {
      for y in extremes(ys[row.least..row.most + 2], timeout) {
        low = min(low, plain_excess(budget, x, y))
        high = max(high, plain_excess(budget, x, y))
      }
    }
  }

  expect is_same_end(found.low, low) and is_same_end(found.high, high)
}

test "the range holds the measured excess, however lax the level" (a: SmallSample, b: SmallSample) {
  budget = Budget { percentile: each(0.0, 30.0, 50.0, 100.0), direction: each(Direction.all) }
  found = assessed(budget, floats(a), floats(b), 1.0 - 1e-16)
  expect found.low <= plain_excess(budget, found.before, found.after) <= found.high
}

test "no sample bounds its source at 0 or 100" {
  budget = Budget { percentile: each(0.0, 100.0), direction: each(Direction.all), amount: 1e9 }
  found = assessed(budget, ramp(500), ramp(500))
  expect (found.low, found.high, found.outcome) == (-endless, endless, :unclear)
}

test "a fall of 100% is within, even where the value before has no bound" {
  budget = Budget { percentile: each(99.0, 100.0), direction: :fall, percentage: 100.0 }
  expect assessed(budget, ramp(10), ramp(50)).outcome == :within
}

test "the shift is a percentage only of a value above zero" {
  median = Budget { percentile: 50.0 }
  expect assessed(median, [each(0.0, -0.0, -4.0)], [1.0]).shift_percentage is none
  expect assessed(median, [100.0], [129.0]).shift_percentage == 29.0
  expect assessed(median, [4.0], [-1.0]).shift_percentage == -125.0
  expect assessed(median, [1.6e308], [8e307]).shift_percentage == -50.0
}

test "an allowance or a shift that's too large for a float is infinite" {
  huge = List.filled(50, 1e308)
  lavish = assessed(Budget { percentile: 50.0, percentage: 1e300 }, huge, huge)
  expect (lavish.allowance, lavish.excess, lavish.outcome) == (endless, -endless, :within)

  leap = assessed(Budget { percentile: 50.0, amount: 1e308 }, huge.map(value => -value), huge)
  expect (leap.shift, leap.excess, leap.outcome) == (endless, endless, :over)
}

test "a percentile that timed out in both samples is unclear, though its excess isn't above zero" {
  budget = Budget { percentile: 90.0, direction: each(Direction.all), percentage: each(0.0, 10.0) }
  found = assessed(budget, ramp(1000), ramp(1000, 0.0, 9.0), timeout: Timeout(500.0))
  expect (found.before, found.after, found.shift) == (500.0, 500.0, 0.0)
  expect (found.low, found.high, found.outcome) == (-endless, endless, :unclear)
}

test "a percentile that timed out in one sample still bounds the excess on one side" {
  (fast, slow) = (ramp(1000), ramp(1000, 5000.0))
  rise = Budget { percentile: 50.0, amount: 100.0 }
  worse = assessed(rise, fast, slow, timeout: Timeout(2000.0))
  expect worse.outcome == :over and 1300.0 < worse.low < 1401.0 and worse.high == endless

  better = assessed(rise, slow, fast, timeout: Timeout(2000.0))
  expect better.outcome == :within and better.low == -endless and -1601.0 < better.high < -1500.0
}

test "a rise to a timeout is never within, however large the allowance or lax the level" (
  a: SmallSample,
  b: SmallSample,
) {
  budget = Budget { percentile: each(0.0, 30.0, 50.0, 100.0), amount: 1e9 }
  found = assessed(budget, floats(a), floats(b), each(0.05, 1.0 - 1e-16), timeout: Timeout(4.0))
  expect found.after < 4.0 or found.outcome == :unclear
}
