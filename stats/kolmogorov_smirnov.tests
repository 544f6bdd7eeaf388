import ./helpers { SmallSample, curves_of, floats, height, plain_probability, ramp }

test "the gap is in lowest terms, and is placed where it's first reached" {
  found = run(curves_of([1.0, 2.0, 5.0, 6.0], [3.0, 4.0, 7.0, 8.0]))
  expect "{found.gap}" == "1/2" and found.at == 2.0
}

test "no gap opens in the middle of a tie" {
  expect run(curves_of([4.0, 4.0, 4.0], [4.0, 4.0])).gap == Fraction(0, 1)
  expect run(curves_of([1.0, 2.0, 2.0], [2.0, 2.0, 2.0, 3.0])).gap == Fraction(1, 3)
}

test "the gap is what counting at every value gives" (before: SmallSample, after: SmallSample) {
  gaps = List.filled_by(8, x => {
    (before.count(v => v <= x) * after.size - after.count(v => v <= x) * before.size).abs()
  })

  largest = gaps.max() else panic("there are eight gaps")
  gap = run(curves_of(floats(before), floats(after))).gap
  expect gap.numerator * before.size * after.size == largest * gap.denominator
  expect gap.numerator.gcd(gap.denominator) == 1
}

fn plain_gap(before: [F64], after: [F64]) -> F64 {
  gaps = (before + after).map(x => (height(before, x) - height(after, x)).abs())
  gaps.max() else panic("samples aren't empty")
}

test "the probability is what listing every deal gives" (a: SmallSample, b: SmallSample) {
  (before, after) = (floats(a), floats(b))
  expect run(curves_of(before, after)).probability
    == Probability { value: plain_probability(before, after, plain_gap), method: :exact }
}

test "equal sizes match the formula of Gnedenko and Korolyuk, worked out in whole numbers" {
  (start, expected) = each((59.5, 0.001478117952199698), (499.5, 7.399507995628054e-300))
  found = run(curves_of(ramp(500), ramp(500, start))).probability
  expect found.method == :exact and (found.value / expected).is_near(1.0, 1e-12)
}
