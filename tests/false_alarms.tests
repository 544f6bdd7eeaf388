// If nothing changed, `compare` finds a difference no more often than the level.

import random
import twosample { compare }
import /stats/helpers { all_deals, binomial, ramp, tie_patterns, tied_deals }

test "over every deal of a few values, false alarms stay within every level" {
  set_time_limit(120s)
  pooled = ramp(10, 0.0, each(1.0, 0.7, 0.3)).map(value => value.floor())
  comparisons = all_deals(pooled, each(1..=5)).map(((a, b)) => compare(a, b, 0.6))
  for i, probability in comparisons.map(found => found.probability).sorted() {
    expect F64(i + 1) / F64(comparisons.size) <= probability + 1e-15
  }

  expect comparisons.all(
    found => found.verdict == :different or found.shift_curve.moved().is_empty()
  )
}

// The most that the false alarm rate exceeds any level by, over every deal, as a share of the
// level.
fn excess_alarms(copies: [Int], size: Int) -> F64 {
  found = tied_deals(copies, size)
    .map(deal => (compare(deal.before, deal.after, 0.05).probability, deal.ways))

  var alarms = 0, excess = 0.0
  for (level, ways) in found.sorted() {
    alarms += ways
    excess = max(excess, F64(alarms) / F64(binomial(copies.sum(), size)) / level - 1.0)
  }

  excess
}

test "false alarms stay within every level, however eight values tie" {
  set_time_limit(120s)
  size = each(1..=4)
  for copies in tie_patterns(8) { expect excess_alarms(copies, size) == 0.0 }
}

test "false alarms stay within every level, for the ties that Simes' rule gets wrong" {
  set_time_limit(120s)
  expect excess_alarms([1, 3, 5, 3, 2], 6) == 0.0

  // This has too many deals for a share to be rounded to a whole number of them.
  expect excess_alarms([2, 3, 1, 57, 4, 29], 8) <= 1e-12
}

test "false alarms stay within every level, where there are too many deals to list" {
  set_time_limit(120s)
  expect excess_alarms(List.filled(200, 1), 1) == 0.0
  expect excess_alarms(List.filled_by(46, i => 1 + i % 3), 2) == 0.0
}

// The chance that a sample of this size gets `count` of the pool's `marked` values.
fn hypergeometric(total: Int, marked: Int, size: Int, count: Int) -> F64 {
  var chance = F64(binomial(size, count))
  for i in 0..size {
    chance *= F64(if i < count { marked - i } else { total - marked - (i - count) })
      / F64(total - i)
  }

  chance
}

// Anderson-Darling's approximation is far too small here. These alarms are too rare to wait for, so
// this draws deals with each number of zeros in turn, and weighs them by its chance.
test "false alarms stay within a strict level, when most values are zero" {
  set_time_limit(120s)
  var rng = random.new(1), others = ramp(45, 1.0), rate = 0.0
  for count in 0..=30 {
    for _ in 0..8 {
      rng.shuffle(edit others)
      before = List.filled(30 - count, 0.0) + others[..count]
      after = List.filled(425 + count, 0.0) + others[count..]
      found = compare(before, after, 1e-6)
      expect found.anderson_darling.probability.method == :approximate
      if found.verdict == :different { rate += hypergeometric(500, 45, 30, count) / 8.0 }
    }
  }

  expect 1e-8 <= rate <= 1e-6
}
