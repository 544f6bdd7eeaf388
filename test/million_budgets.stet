// Checks a million values against a million, with ten budgets, and then again with a timeout. Exits
// with 1 if slow or wrong.

import random
import twosample { Budget, Timeout }

fn response_times(edit rng: random.Rng, typical: F64) -> List<F64> {
  List.filled_by(1_000_000, _ => typical * (0.3 * rng.normal()).exp())
}

fn main() -> u8 {
  var rng = random.new(1)
  before = response_times(edit rng, 100.0)
  after = response_times(edit rng, 105.0)

  // Every percentile is 5% slower, so the budgets of 10% are kept and the one of 3% isn't.
  percentiles = [1.0, 10.0, 25.0, 40.0, 50.0, 60.0, 75.0, 90.0, 99.9]
  budgets = percentiles.map(percentile => Budget { percentile, amount: 1.0, percentage: 10.0 })
    + [Budget { percentile: 99.0, percentage: 3.0 }]

  start = Clock.monotonic()
  check = twosample.check_release(before, after, 0.05, budgets)
  took = Clock.monotonic() - start
  Console.print("{check.report()}\nThat took {took}")

  kept = check.assessments.count(found => found.outcome == :within)
  if kept != 9 or check.assessments[9].outcome != :over or took >= 5s { return 1 }

  // A few in a thousand take 240 or more, which hides only the 99.9th percentile.
  recorded = after.map(ms => if ms >= 240.0 { F64.infinity() } else { ms })
  restart = Clock.monotonic()
  capped = twosample.check_release(before, recorded, 0.05, budgets, Timeout(240.0))
  took_capped = Clock.monotonic() - restart
  Console.print("{capped.report()}\nThat took {took_capped}")

  is_right = capped.timed_out?.after == after.count(ms => ms >= 240.0)
    and capped.assessments[..8] == check.assessments[..8]
    and capped.assessments[8].outcome == :unclear
    and capped.assessments[9] == check.assessments[9]
  if is_right and took_capped < 5s { 0 } else { 1 }
}
