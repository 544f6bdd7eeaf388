// Checks a million values against a million, with ten budgets. Exits with 1 if slow or wrong.

import random
import twosample { Budget }

fn response_times(edit rng: random.Rng, typical: F64) -> List<F64> {
  List.filled_by(1_000_000, _ => typical * (0.3 * rng.normal()).exp())
}

fn main() -> u8 {
  var rng = random.new(1)
  before = response_times(edit rng, 100.0)
  after = response_times(edit rng, 105.0)

  // Every percentile is 5% slower, so the budgets of 10% are kept and the one of 3% isn't.
  percentiles = [1.0, 10.0, 25.0, 40.0, 50.0, 60.0, 75.0, 90.0, 99.9]
  budgets = percentiles.map(percentile => Budget { percentile, amount: 1.0, percentage: 10.0 })
    + [Budget { percentile: 99.0, percentage: 3.0 }]

  start = Clock.monotonic()
  check = twosample.check_release(before, after, 0.05, budgets)
  took = Clock.monotonic() - start
  Console.print("{check.report()}\nThat took {took}")

  kept = check.assessments.count(found => found.outcome == :within)
  if kept == 9 and check.assessments[9].outcome == :over and took < 5s { 0 } else { 1 }
}
