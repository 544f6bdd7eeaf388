import ./helpers { SmallSample, curves_of, floats, height, plain_probability, ramp }
import ./probability { Method }

// The log likelihood of which side of x each value is on, at the height that fits them best.
fn log_likelihood(values: [F64], x: F64) -> F64 {
  h = height(values, x)
  var sum = 0.0
  for value in values {
    sum += if value <= x { h.ln() } else { (1.0 - h).ln() }
  }

  sum
}

fn plain_ratio(before: [F64], after: [F64], x: F64) -> F64 {
  log_likelihood(before, x) + log_likelihood(after, x) - log_likelihood(before + after, x)
}

fn plain_statistic(before: [F64], after: [F64]) -> F64 {
  (before + after).map(x => plain_ratio(before, after, x)).max() else panic("samples aren't empty")
}

test "the test matches its definition, over every deal" (a: SmallSample, b: SmallSample) {
  (before, after) = (floats(a), floats(b))
  found = run(curves_of(before, after))
  expect found.statistic.is_near(plain_statistic(before, after), 1e-12)
  expect found.statistic.is_near(plain_ratio(before, after, found.at), 1e-12)
  for x in (before + after).filter(value => value < found.at) {
    expect plain_ratio(before, after, x) < found.statistic - 1e-12
  }

  expect found.probability
    == Probability { value: plain_probability(before, after, plain_statistic), method: :exact }
}

test "keeping 3 and 3 apart, which 2 deals in 20 do, is critical at 0.1 and no lower" {
  sizes = Counts { before: 3, after: 3 }
  apart = log_ratio(sizes, Counts { before: 3, after: 0 })
  expect log_ratio(sizes, Counts { before: 2, after: 0 }) < critical_value(sizes, 0.1) <= apart
  expect critical_value(sizes, 0.099) > apart
}

test "the approximation errs on the large side, by less than a factor of 2" {
  (before, after) = each((2, 20_000), (20, 20_000), (1000, 19_001), (10_000, 10_001))
  untied = Interleavings.untied(Counts { before, after })
  for statistic in [3.0, 5.0, 7.0, 9.0, 14.0] {
    exact = exact_probability(untied, statistic).value
    expect exact <= approximate_probability(untied.sizes, statistic).value <= 2.0 * exact
  }
}

test "a sample's critical misfit is a little over the critical gap against a far larger one" {
  (size, significance) = (each(20, 100), each(0.01, 0.05, 0.3))
  exact = critical_value(Counts { before: size, after: 20_000 - size }, significance)
  expect exact <= critical_misfit(size, significance) <= exact + 0.5
}

test "only large samples are approximated" {
  (size, method) = each((10_000, Method.exact), (10_001, Method.approximate))
  expect run(curves_of(ramp(size), ramp(size))).probability == Probability { value: 1.0, method }
}

expect run(curves_of([0.0], ramp(19_999))).probability.method == :exact
expect run(curves_of([0.0], ramp(20_000))).probability.method == :approximate

test "hundreds of tied values match a count that was made in whole numbers" {
  found =
    run(curves_of(List.filled_by(300, i => F64(i / 4)), List.filled_by(500, i => F64(2 + i / 7))))
  expect (found.probability.value / 0.0024580898906929353).is_near(1.0, 1e-12)
}

test "statistics that are nearly equal aren't taken to be equal" {
  // On average `before` gets 4,851 of the pool's 9,800 zeros. These are 70 to either side.
  found = [4781, 4921].map(
    zeros => run(
      curves_of(
        List.filled(zeros, 0.0) + List.filled(9900 - zeros, 1.0),
        List.filled(9800 - zeros, 0.0) + List.filled(300 + zeros, 1.0),
      )
    )
  )

  expect 0.0 < found[0].statistic - found[1].statistic < 2e-5
  expect found[0].probability.value < 0.99 * found[1].probability.value
}

// The gap at 3 mirrors the one at 1, and only rounding tells them apart.
test "of two equal gaps, the lower is the one that's placed" {
  expect run(curves_of([0.0, 1.0, 4.0, 5.0], [2.0, 3.0])).at == 1.0
}
