// What `check_release` promises for any samples and budgets.

import random
import twosample { Budget, ReleaseCheck, Timeout, check_release, shift_curve }
import /stats/helpers { ramp }
import ./check_helpers { ranges }
import ./draw_helpers { Grain, ModestSize, any_budgets, any_sample, any_timeout }

test "the figures are the shift curve's" (seed: Int, size: ModestSize, other: ModestSize) {
  var rng = random.new(seed)
  grain = each(Grain.all)
  (before, after) = (any_sample(edit rng, size, grain), any_sample(edit rng, other, grain))
  budgets = any_budgets(edit rng, grain)
  curve = shift_curve(before, after, 0.05)
  check = check_release(before, after, 0.05, budgets)
  expect check.assessments.map(found => found.budget) == budgets
  for found in check.assessments {
    point = curve.at(found.budget.percentile)
    expect (found.before, found.after, found.shift) == (point.before, point.after, point.shift)
  }
}

test "reordering the budgets changes no result" (seed: Int, size: ModestSize, other: ModestSize) {
  var rng = random.new(seed)
  grain = each(Grain.all)
  (before, after) = (any_sample(edit rng, size, grain), any_sample(edit rng, other, grain))
  budgets = any_budgets(edit rng, grain)
  var order = List.filled_by(budgets.size, i => i)
  rng.shuffle(edit order)

  check = check_release(before, after, 0.05, budgets)
  shuffled = check_release(before, after, 0.05, order.map(i => budgets[i]))
  expect shuffled.verdict == check.verdict
  expect ranges(shuffled) == order.map(i => ranges(check)[i])
}

test "a swap with each direction reversed changes nothing" (
  seed: Int,
  size: ModestSize,
  other: ModestSize,
) {
  var rng = random.new(seed)
  grain = each(Grain.all)
  before = any_sample(edit rng, size, grain).map(value => value - 2.5)
  after = any_sample(edit rng, other, grain).map(value => value - 2.5)
  budgets = any_budgets(edit rng, grain).map(budget => Budget { ..budget, percentage: 0.0 })
  reversed = budgets.map(budget => Budget {
    ..budget,
    direction: if budget.direction == :rise { :fall } else { :rise },
  })

  timeout = each(none, some(any_timeout(edit rng, before + after)))
  expect ranges(check_release(after, before, 0.05, reversed, timeout))
    == ranges(check_release(before, after, 0.05, budgets, timeout))
}

fn recorded_anyhow(edit rng: random.Rng, values: [F64], limit: F64) -> List<F64> {
  records = [limit, limit + 0.1, F64.max_value(), F64.infinity()]
  values.map(value => if value < limit { value } else { records[rng.below(records.size)] })
}

test "every timeout is counted, however it's recorded" (
  seed: Int,
  size: ModestSize,
  other: ModestSize,
) {
  var rng = random.new(seed)
  grain = each(Grain.all)
  (before, after) = (any_sample(edit rng, size, grain), any_sample(edit rng, other, grain))
  (budgets, timeout) = (any_budgets(edit rng, grain), any_timeout(edit rng, before + after))
  check = check_release(before, after, 0.05, budgets, timeout)
  expect check.timed_out?.before == size - before.count(value => value < timeout.limit)
  expect check.timed_out?.after == other - after.count(value => value < timeout.limit)

  other_before = recorded_anyhow(edit rng, before, timeout.limit)
  other_after = recorded_anyhow(edit rng, after, timeout.limit)
  again = check_release(other_before, other_after, 0.05, budgets, timeout)
  expect again == check and again.report() == check.report()
}

test "a timeout that nothing reaches changes no result" (
  seed: Int,
  size: ModestSize,
  other: ModestSize,
) {
  var rng = random.new(seed)
  grain = each(Grain.all)
  (before, after) = (any_sample(edit rng, size, grain), any_sample(edit rng, other, grain))
  budgets = any_budgets(edit rng, grain)
  slowest = (before + after).max() else panic("the samples aren't empty")
  check = check_release(before, after, 0.05, budgets, Timeout(slowest.nextafter(F64.infinity())))
  plain = check_release(before, after, 0.05, budgets)
  expect check.assessments == plain.assessments and check.verdict == plain.verdict
}

// The samples here are what the requests would have taken, if they'd been left to finish.
test "a timeout can hide an outcome, but never makes one up" (
  seed: Int,
  size: ModestSize,
  other: ModestSize,
) {
  var rng = random.new(seed)
  grain = each(Grain.all)
  (before, after) = (any_sample(edit rng, size, grain), any_sample(edit rng, other, grain))
  (budgets, timeout) = (any_budgets(edit rng, grain), any_timeout(edit rng, before + after))
  level = each(0.05, 0.9)
  check = check_release(before, after, level, budgets, timeout)
  finished = check_release(before, after, level, budgets)
  expect check.verdict == :undecided or check.verdict == finished.verdict
  for i, found in check.assessments {
    whole = finished.assessments[i]
    expect found.outcome == :unclear or found.outcome == whole.outcome

    // Each excess is rounded on its own, even where a fall of 100% makes two of them equal.
    expect found.low <= whole.low + 1e-9 and whole.high - 1e-9 <= found.high
  }
}

test "only a budget at another percentile widens a range" {
  values = ramp(1000)
  median = Budget { percentile: 50.0 }
  alone = check_release(values, values, 0.05, [median])
  same = check_release(values, values, 0.05, [median, Budget { ..median, direction: :fall }])
  another = check_release(values, values, 0.05, [median, Budget { percentile: 90.0 }])
  halved = check_release(values, values, 0.025, [median])
  expect ranges(same)[0] == ranges(alone)[0] and ranges(another)[0] == ranges(halved)[0]
  expect another.assessments[0].high > alone.assessments[0].high
}

test "the ranges at three percentiles lie inside the band, even the one from `shift_curve` alone" {
  var rng = random.new(1)
  (size, other) = each((100, 100), (1000, 1000), (200, 5000), (5000, 200), (30_000, 30_000))
  spread = each(0.1, 1.0, 10.0)
  before = List.filled_by(size, _ => rng.normal())
  after = List.filled_by(other, _ => spread * rng.normal())
  budgets = [10.0, 50.0, 75.0].map(percentile => Budget { percentile })
  curve = shift_curve(before, after, 0.05)
  for found in check_release(before, after, 0.05, budgets).assessments {
    band = curve.at(found.budget.percentile)
    expect band.low <= found.low and found.high <= band.high
    expect found.high - found.low < band.high - band.low
  }
}

// Each source is given by its true percentiles. `cliff` leaps at each tenth, and is nearly flat in
// between, so that a range misses whenever its ranks do.
type Source = even | long_tailed | cliff | few_values | mostly_zero | constant

fn Source.value_at(self, height: F64) -> F64 {
  match self {
    :even => 100.0 * height
    :long_tailed => 1.0 / (1.0 - height).powi(2)
    :cliff => 1000.0 * (10.0 * height).ceil() + height
    :few_values => (4.0 * height).ceil()
    :mostly_zero => max(height - 0.9, 0.0) * 1000.0
    :constant => 50.0
  }
}

const mixed_budgets: List<Budget> = [
  Budget { percentile: 10.0, direction: :fall, percentage: 50.0 },
  Budget { percentile: 50.0 },
  Budget { percentile: 50.0, direction: :fall, amount: 2.0, percentage: 25.0 },
  Budget { percentile: 90.0, amount: 5.0, percentage: 200.0 },
]

fn misses(check: ReleaseCheck, first: Source, second: Source) -> Bool {
  check.assessments.any(found => {
    budget = found.budget
    before = first.value_at(budget.percentile / 100.0)
    after = second.value_at(budget.percentile / 100.0)
    went = if budget.direction == :rise { after - before } else { before - after }
    excess = went - max(budget.amount, budget.percentage * before / 100.0)
    not (found.low - 1e-9 <= excess <= found.high + 1e-9)
  })
}

test "the ranges all hold their true excesses, as often as the level says" {
  set_time_limit(120s)
  (first, second) = (each(Source.all), each(Source.all))
  (size, other) = each((3, 40), (26, 26), (200, 60))
  (trials, level) = (400, 0.2)
  var rng = random.new(1), missed = 0
  for _ in 0..trials {
    before = List.filled_by(size, _ => first.value_at(rng.float()))
    after = List.filled_by(other, _ => second.value_at(rng.float()))
    missed += Int(misses(check_release(before, after, level, mixed_budgets), first, second))
  }

  expect F64(missed) <= level * F64(trials)
}

test "the ranges hold the true excesses of sources that go on past the timeout" {
  set_time_limit(120s)
  (first, second) =
    (each(Source.even, :long_tailed, :cliff), each(Source.even, :long_tailed, :cliff))
  timeout = Timeout(first.value_at(each(0.3, 0.5, 0.85)))
  (trials, level) = (200, 0.2)
  var rng = random.new(1), missed = 0
  for _ in 0..trials {
    before = List.filled_by(200, _ => first.value_at(rng.float()))
    after = List.filled_by(60, _ => second.value_at(rng.float()))
    missed += Int(
      misses(check_release(before, after, level, mixed_budgets, timeout), first, second)
    )
  }

  expect F64(missed) <= level * F64(trials)
}

// The chance that `count` of this many values are low, if each is low half the time.
fn chance_of(count: Int, size: Int) -> F64 {
  var chance = 0.5.powi(size)
  for i in 1..=count { chance *= F64(size - count + i) / F64(i) }
  chance
}

// Each source is 0 half the time and otherwise 1, so its median is only just 0, and a sample's is
// as often 1. The true excess is 0, and every sample that they can give is tried.
test "a wrong fail is as rare as the level says, for sources that teeter between two values" {
  (size, other, level) = (each(1, 4, 9, 26), each(2, 9, 40), each(0.5, 0.05))
  budgets = [Budget { percentile: 50.0 }, Budget { percentile: 50.0, direction: :fall }]
  var wrong = 0.0
  for i in 0..=size {
    for j in 0..=other {
      before = List.filled(i, 0.0) + List.filled(size - i, 1.0)
      after = List.filled(j, 0.0) + List.filled(other - j, 1.0)
      if check_release(before, after, level, budgets).verdict == :fail {
        wrong += chance_of(i, size) * chance_of(j, other)
      }
    }
  }

  expect wrong <= level
}
