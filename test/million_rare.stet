// Compares a million values with a million, with as many outside one tie as Kolmogorov-Smirnov
// counts exactly. Exits with 1 if that's slow or wrong.

import twosample

// All are zero but for `rare` distinct values, which lie evenly on either side.
fn readings(rare: Size, offset: F64) -> List<F64> {
  List.filled(1_000_000 - rare, 0.0) + List.filled_by(rare, i => F64(i - rare / 2) + offset)
}

fn main() -> u8 {
  (before, after) = (readings(2300, 0.25), readings(2700, 0.75))
  start = Clock.monotonic()
  found = twosample.compare(before, after, 0.05).kolmogorov_smirnov.probability
  took = Clock.monotonic() - start
  Console.print("Kolmogorov-Smirnov's probability is {found.value}, after {took}")

  // This share was worked out in whole numbers.
  is_right = found.method == :exact and (found.value / 0.000228582862546409).is_near(1.0, 1e-11)
  if is_right and took < 5s { 0 } else { 1 }
}
