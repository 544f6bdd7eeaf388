// Kolmogorov-Smirnov's own cases, as a caller sees them.

import twosample { compare, kolmogorov_smirnov }
import /stats/helpers { ramp }

fn errors_among(size: Size, errors: Size) -> List<F64> {
  List.filled(size - errors, 0.0) + List.filled(errors, 1.0)
}

// The probabilities in these two tests were worked out in whole numbers.
test "Kolmogorov-Smirnov sees rare errors in large samples" {
  set_time_limit(120s)
  (size, errors, more_errors, gap, share) = each(
    (20_000, 20, 50, "3/2000", 0.00043533395740712503),
    (1_000_000, 1000, 1200, "1/5000", 0.000021591027928696862),
  )

  found = kolmogorov_smirnov(errors_among(size, errors), errors_among(size, more_errors))
  expect "{found.gap}" == gap
  expect (found.probability.value / share).is_near(1.0, 1e-12)
  expect found.probability.method == :exact
}

test "Kolmogorov-Smirnov sees rare values on both sides of a tie, alone and in a comparison" {
  before = ramp(10, -10.0) + ramp(20, 1.0) + List.filled(19_970, 0.0)
  after = ramp(10, -10.0) + ramp(70, 1.0) + List.filled(29_920, 0.0)
  found = kolmogorov_smirnov(before, after)
  expect "{found.gap}" == "1/600"
  expect (found.probability.value / 0.000025843000618706742).is_near(1.0, 1e-12)
  expect found.probability.method == :exact
  expect kolmogorov_smirnov(after, before) == found

  compared = compare(before, after, 0.05)
  expect compared.kolmogorov_smirnov == found and compared.verdict == :different
}

test "past its limit Kolmogorov-Smirnov misses the README's rare errors, and `compare` doesn't" {
  set_time_limit(120s)
  found = compare(errors_among(1_000_000, 2400), errors_among(1_000_000, 2800), 0.05)
  expect found.kolmogorov_smirnov.probability.value > 0.99
  expect found.kolmogorov_smirnov.probability.method == :approximate
  expect found.verdict == :different and found.anderson_darling.probability.value < 1e-6
}
