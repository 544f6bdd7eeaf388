// A release check's ranges miss their true excesses no more often than the level.

import random
import twosample { Budget, ReleaseCheck, Timeout, check_release }

// Each source is given by its true percentiles. `cliff` leaps at each tenth, and is nearly flat in
// between, so that a range misses whenever its ranks do.
type Source = even | long_tailed | cliff | few_values | mostly_zero | constant

fn Source.value_at(self, height: F64) -> F64 {
  match self {
    :even => 100.0 * height
    :long_tailed => 1.0 / (1.0 - height).powi(2)
    :cliff => 1000.0 * (10.0 * height).ceil() + height
    :few_values => (4.0 * height).ceil()
    :mostly_zero => max(height - 0.9, 0.0) * 1000.0
    :constant => 50.0
  }
}

const mixed_budgets: List<Budget> = [
  Budget { percentile: 10.0, direction: :fall, percentage: 50.0 },
  Budget { percentile: 50.0 },
  Budget { percentile: 50.0, direction: :fall, amount: 2.0, percentage: 25.0 },
  Budget { percentile: 90.0, amount: 5.0, percentage: 200.0 },
]

fn misses(check: ReleaseCheck, first: Source, second: Source) -> Bool {
  check.assessments.any(found => {
    budget = found.budget
    before = first.value_at(budget.percentile / 100.0)
    after = second.value_at(budget.percentile / 100.0)
    went = if budget.direction == :rise { after - before } else { before - after }
    excess = went - max(budget.amount, budget.percentage * before / 100.0)
    not (found.low - 1e-9 <= excess <= found.high + 1e-9)
  })
}

test "the ranges all hold their true excesses, as often as the level says" {
  set_time_limit(120s)
  (first, second) = (each(Source.all), each(Source.all))
  (size, other) = each((3, 40), (26, 26), (200, 60))
  (trials, level) = (400, 0.2)
  var rng = random.new(1), missed = 0
  for _ in 0..trials {
    before = List.filled_by(size, _ => first.value_at(rng.float()))
    after = List.filled_by(other, _ => second.value_at(rng.float()))
    missed += Int(misses(check_release(before, after, level, mixed_budgets), first, second))
  }

  expect F64(missed) <= level * F64(trials)
}

test "the ranges hold the true excesses of sources that go on past the timeout" {
  set_time_limit(120s)
  (first, second) =
    (each(Source.even, :long_tailed, :cliff), each(Source.even, :long_tailed, :cliff))
  timeout = Timeout(first.value_at(each(0.3, 0.5, 0.85)))
  (trials, level) = (200, 0.2)
  var rng = random.new(1), missed = 0
  for _ in 0..trials {
    before = List.filled_by(200, _ => first.value_at(rng.float()))
    after = List.filled_by(60, _ => second.value_at(rng.float()))
    missed += Int(
      misses(check_release(before, after, level, mixed_budgets, timeout), first, second)
    )
  }

  expect F64(missed) <= level * F64(trials)
}

// The chance that `count` of this many values are low, if each is low half the time.
fn chance_of(count: Int, size: Int) -> F64 {
  var chance = 0.5.powi(size)
  for i in 1..=count { chance *= F64(size - count + i) / F64(i) }
  chance
}

// Each source is 0 half the time and otherwise 1, so its median is only just 0, and a sample's is
// as often 1. The true excess is 0, and every sample that they can give is tried.
test "a wrong fail is as rare as the level says, for sources that teeter between two values" {
  (size, other, level) = (each(1, 4, 9, 26), each(2, 9, 40), each(0.5, 0.05))
  budgets = [Budget { percentile: 50.0 }, Budget { percentile: 50.0, direction: :fall }]
  var wrong = 0.0
  for i in 0..=size {
    for j in 0..=other {
      before = List.filled(i, 0.0) + List.filled(size - i, 1.0)
      after = List.filled(j, 0.0) + List.filled(other - j, 1.0)
      if check_release(before, after, level, budgets).verdict == :fail {
        wrong += chance_of(i, size) * chance_of(j, other)
      }
    }
  }

  expect wrong <= level
}
