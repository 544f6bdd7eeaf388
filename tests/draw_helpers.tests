// Drawn samples, budgets and timeouts, for the tests in this folder.

import random
import twosample { Budget, Timeout }

pub type ModestSize = Int where 1 <= it <= 120

// Whole numbers lie close together, so they tie, and often land just on a timeout or an allowance.
// Tenths can spread much further, and floats have to round them.
pub type Grain = whole | tenths

pub fn any_sample(edit rng: random.Rng, size: Size, grain: Grain) -> List<F64> {
  (start, spread, steps_per_unit) = match grain {
    :whole => (rng.below(20), rng.between(1, 30), 1.0)
    :tenths => (rng.below(30), 10.pow(rng.between(1, 4)), 10.0)
  }

  List.filled_by(size, _ => F64(start + rng.below(spread)) / steps_per_unit)
}

pub fn any_budget(edit rng: random.Rng, grain: Grain) -> Budget {
  percentiles = [0.0, -0.0, 5.0, 25.0, 50.0, 50.0, 66.6, 80.0, 90.0, 99.0, 100.0]
  (amount, quarters) = match grain {
    :whole => (F64(rng.below(3) * rng.below(20)), rng.below(2) * rng.below(5))
    :tenths => (F64(rng.below(20)) / 10.0, rng.below(5))
  }

  Budget {
    percentile: percentiles[rng.below(percentiles.size)],
    direction: if rng.chance(0.5) { :rise } else { :fall },
    amount,
    percentage: F64(quarters * 25),
  }
}

pub fn any_budgets(edit rng: random.Rng, grain: Grain) -> List<Budget> {
  List.filled_by(rng.between(1, 5), _ => any_budget(edit rng, grain))
}

// It's often one of the values, and may be above them all.
pub fn any_timeout(edit rng: random.Rng, values: [F64]) -> Timeout {
  Timeout(max(values[rng.below(values.size)], 0.1) * if rng.chance(0.7) { 1.0 } else { 2.0 })
}
