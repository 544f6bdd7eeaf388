import ./helpers { SmallSample, curves_of, floats, height, plain_probability, ramp }
import ./probability { Method }

test "the gap is in lowest terms, and is placed where it's first reached" {
  found = run(curves_of([1.0, 2.0, 5.0, 6.0], [3.0, 4.0, 7.0, 8.0]))
  expect "{found.gap}" == "1/2" and found.at == 2.0
}

test "no gap opens in the middle of a tie" {
  expect run(curves_of([4.0, 4.0, 4.0], [4.0, 4.0])).gap == Fraction(0, 1)
  expect run(curves_of([1.0, 2.0, 2.0], [2.0, 2.0, 2.0, 3.0])).gap == Fraction(1, 3)
}

test "the gap is what counting at every value gives" (before: SmallSample, after: SmallSample) {
  gaps = List.filled_by(8, x => {
    (before.count(v => v <= x) * after.size - after.count(v => v <= x) * before.size).abs()
  })

  largest = gaps.max() else panic("there are eight gaps")
  gap = run(curves_of(floats(before), floats(after))).gap
  expect gap.numerator * before.size * after.size == largest * gap.denominator
  expect gap.numerator.gcd(gap.denominator) == 1
}

fn plain_gap(before: [F64], after: [F64]) -> F64 {
  gaps = (before + after).map(x => (height(before, x) - height(after, x)).abs())
  gaps.max() else panic("samples aren't empty")
}

test "the probability is what listing every deal gives" (a: SmallSample, b: SmallSample) {
  (before, after) = (floats(a), floats(b))
  expect run(curves_of(before, after)).probability
    == Probability { value: plain_probability(before, after, plain_gap), method: :exact }
}

test "equal sizes match the formula of Gnedenko and Korolyuk, worked out in whole numbers" {
  (start, expected) = each((59.5, 0.001478117952199698), (499.5, 7.399507995628054e-300))
  found = run(curves_of(ramp(500), ramp(500, start))).probability
  expect found.method == :exact and (found.value / expected).is_near(1.0, 1e-12)
}

test "the limit has Kolmogorov's tabled percentage points" {
  (x, tail) = each((0.5196, 0.95), (0.8276, 0.5), (1.2238, 0.1), (1.3581, 0.05), (1.9495, 0.001))
  expect (kolmogorov_tail(x) / tail).is_near(1.0, 5e-4)
}

expect kolmogorov_tail(0.0) == 1.0 and kolmogorov_tail(1e-12) == 1.0
expect kolmogorov_tail(1.0 - 1e-15).is_near(kolmogorov_tail(1.0), 1e-14)

test "the approximation is close to the exact probability, and errs on the large side" {
  (small, large, most) = each((101, 20_011, 1.12), (1000, 3001, 1.05), (2000, 2000, 1.01))
  curves = curves_of(ramp(small), ramp(large, 0.5))
  largest_lead =
    small * (1.36 * (F64(large) * F64(small + large) / F64(small)).sqrt()).to_int_clamped()
  exact = exact_probability(Interleavings(curves), largest_lead)
  expect 1.0 <= approximate_probability(curves.sizes, largest_lead).value / exact.value <= most
}

test "only large samples are approximated" {
  (size, method) = each((10_000, Method.exact), (10_001, Method.approximate))
  found = run(curves_of(ramp(10_000), ramp(size, 199.5))).probability
  expect found.method == method and found.value.is_near(0.036, 0.001)
}

test "a sample of 100 is counted exactly, however large the other is" {
  large = List.filled(500_000, 0.0) + List.filled(500_001, 1.0)
  small = List.filled(62, 0.0) + List.filled(38, 1.0)
  found = run(if each(true, false) { curves_of(small, large) } else { curves_of(large, small) })

  // This sum of hypergeometric terms was worked out in whole numbers.
  expect found.probability.value.is_near(0.020972361734919127, 1e-11)
  expect found.probability.method == :exact
  expect run(curves_of(small + [1.0], large)).probability.method == :approximate
}
