// Compares a million values with a million, mostly zero. Exits with 1 if that's slow or wrong.

import twosample

fn waits(nonzero: Size) -> List<F64> {
  List.filled(1_000_000 - nonzero, 0.0) + List.filled_by(nonzero, i => F64(i + 1) / F64(nonzero))
}

fn main() -> u8 {
  (before, after) = (waits(50_000), waits(51_000))
  start = Clock.monotonic()
  found = twosample.compare(before, after, 0.05).anderson_darling.probability.value
  took = Clock.monotonic() - start
  Console.print("Anderson-Darling's probability is {found}, after {took}")

  // The zeros make up nearly all of the statistic, and a chi-squared test of them gives 0.0012.
  if 0.001 <= found <= 0.002 and took < 5s { 0 } else { 1 }
}
