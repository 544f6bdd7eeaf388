// What `check_release` promises for any samples and budgets.

import random
import twosample { Budget, Timeout, check_release, shift_curve }
import /stats/helpers { ramp }
import ./check_helpers { ranges }
import ./draw_helpers { Grain, ModestSize, any_budgets, any_sample, any_timeout }

test "the figures are the shift curve's" (seed: Int, size: ModestSize, other: ModestSize) {
  var rng = random.new(seed)
  grain = each(Grain.all)
  (before, after) = (any_sample(edit rng, size, grain), any_sample(edit rng, other, grain))
  budgets = any_budgets(edit rng, grain)
  curve = shift_curve(before, after, 0.05)
  check = check_release(before, after, 0.05, budgets)
  expect check.assessments.map(found => found.budget) == budgets
  for found in check.assessments {
    point = curve.at(found.budget.percentile)
    expect (found.before, found.after, found.shift) == (point.before, point.after, point.shift)
  }
}

test "reordering the budgets changes no result" (seed: Int, size: ModestSize, other: ModestSize) {
  var rng = random.new(seed)
  grain = each(Grain.all)
  (before, after) = (any_sample(edit rng, size, grain), any_sample(edit rng, other, grain))
  budgets = any_budgets(edit rng, grain)
  var order = List.filled_by(budgets.size, i => i)
  rng.shuffle(edit order)

  check = check_release(before, after, 0.05, budgets)
  shuffled = check_release(before, after, 0.05, order.map(i => budgets[i]))
  expect shuffled.verdict == check.verdict
  expect ranges(shuffled) == order.map(i => ranges(check)[i])
}

test "a swap with each direction reversed changes nothing" (
  seed: Int,
  size: ModestSize,
  other: ModestSize,
) {
  var rng = random.new(seed)
  grain = each(Grain.all)
  before = any_sample(edit rng, size, grain).map(value => value - 2.5)
  after = any_sample(edit rng, other, grain).map(value => value - 2.5)
  budgets = any_budgets(edit rng, grain).map(budget => Budget { ..budget, percentage: 0.0 })
  reversed = budgets.map(budget => Budget {
    ..budget,
    direction: if budget.direction == :rise { :fall } else { :rise },
  })

  timeout = each(none, some(any_timeout(edit rng, before + after)))
  expect ranges(check_release(after, before, 0.05, reversed, timeout))
    == ranges(check_release(before, after, 0.05, budgets, timeout))
}

fn recorded_anyhow(edit rng: random.Rng, values: [F64], limit: F64) -> List<F64> {
  records = [limit, limit + 0.1, F64.max_value(), F64.infinity()]
  values.map(value => if value < limit { value } else { records[rng.below(records.size)] })
}

test "every timeout is counted, however it's recorded" (
  seed: Int,
  size: ModestSize,
  other: ModestSize,
) {
  var rng = random.new(seed)
  grain = each(Grain.all)
  (before, after) = (any_sample(edit rng, size, grain), any_sample(edit rng, other, grain))
  (budgets, timeout) = (any_budgets(edit rng, grain), any_timeout(edit rng, before + after))
  check = check_release(before, after, 0.05, budgets, timeout)
  expect check.timed_out?.before == size - before.count(value => value < timeout.limit)
  expect check.timed_out?.after == other - after.count(value => value < timeout.limit)

  other_before = recorded_anyhow(edit rng, before, timeout.limit)
  other_after = recorded_anyhow(edit rng, after, timeout.limit)
  again = check_release(other_before, other_after, 0.05, budgets, timeout)
  expect again == check and again.report() == check.report()
}

test "a timeout that nothing reaches changes no result" (
  seed: Int,
  size: ModestSize,
  other: ModestSize,
) {
  var rng = random.new(seed)
  grain = each(Grain.all)
  (before, after) = (any_sample(edit rng, size, grain), any_sample(edit rng, other, grain))
  budgets = any_budgets(edit rng, grain)
  slowest = (before + after).max() else panic("the samples aren't empty")
  check = check_release(before, after, 0.05, budgets, Timeout(slowest.nextafter(F64.infinity())))
  plain = check_release(before, after, 0.05, budgets)
  expect check.assessments == plain.assessments and check.verdict == plain.verdict
}

// The samples here are what the requests would have taken, if they'd been left to finish.
test "a timeout can hide an outcome, but never makes one up" (
  seed: Int,
  size: ModestSize,
  other: ModestSize,
) {
  var rng = random.new(seed)
  grain = each(Grain.all)
  (before, after) = (any_sample(edit rng, size, grain), any_sample(edit rng, other, grain))
  (budgets, timeout) = (any_budgets(edit rng, grain), any_timeout(edit rng, before + after))
  level = each(0.05, 0.9)
  check = check_release(before, after, level, budgets, timeout)
  finished = check_release(before, after, level, budgets)
  expect check.verdict == :undecided or check.verdict == finished.verdict
  for i, found in check.assessments {
    whole = finished.assessments[i]
    expect found.outcome == :unclear or found.outcome == whole.outcome

    // Each excess is rounded on its own, even where a fall of 100% makes two of them equal.
    expect found.low <= whole.low + 1e-9 and whole.high - 1e-9 <= found.high
  }
}

test "only a budget at another percentile widens a range" {
  values = ramp(1000)
  median = Budget { percentile: 50.0 }
  alone = check_release(values, values, 0.05, [median])
  same = check_release(values, values, 0.05, [median, Budget { ..median, direction: :fall }])
  another = check_release(values, values, 0.05, [median, Budget { percentile: 90.0 }])
  halved = check_release(values, values, 0.025, [median])
  expect ranges(same)[0] == ranges(alone)[0] and ranges(another)[0] == ranges(halved)[0]
  expect another.assessments[0].high > alone.assessments[0].high
}

test "the ranges at three percentiles lie inside the band, even the one from `shift_curve` alone" {
  var rng = random.new(1)
  (size, other) = each((100, 100), (1000, 1000), (200, 5000), (5000, 200), (30_000, 30_000))
  spread = each(0.1, 1.0, 10.0)
  before = List.filled_by(size, _ => rng.normal())
  after = List.filled_by(other, _ => spread * rng.normal())
  budgets = [10.0, 50.0, 75.0].map(percentile => Budget { percentile })
  curve = shift_curve(before, after, 0.05)
  for found in check_release(before, after, 0.05, budgets).assessments {
    band = curve.at(found.budget.percentile)
    expect band.low <= found.low and found.high <= band.high
    expect found.high - found.low < band.high - band.low
  }
}
