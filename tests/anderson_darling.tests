// Anderson-Darling's own cases, as a caller sees them.

import random
import twosample { Probability, anderson_darling, compare }
import /model/rare_deals { Dealer, Pool, any_size, last_under, pool_around, ranked }
import /stats/helpers { ramp }

// Anderson-Darling's probability, which has to be the same after a swap, and in `compare`.
fn summed_probability(before: [F64], after: [F64]) -> Probability {
  alone = anderson_darling(before, after)
  expect anderson_darling(after, before) == alone
  expect compare(before, after, 0.05).anderson_darling == alone
  alone.probability
}

test "30 and 30 with no ties have a known approximate probability" {
  found = summed_probability(ramp(30, 1.0), ramp(30, 7.5))
  expect found.value.is_near(0.010382, 0.0000005) and found.method == :approximate
}

test "three values are as unusual among a million as they are among ten thousand" {
  chances = [10_000, 1_000_400].map(size => {
    anderson_darling([0.01, 0.1, 0.4], ramp(size, 0.0, 1.0 / F64(size))).probability.value
  })

  expect (chances[1] / chances[0]).is_near(1.0, 0.05)
}

// Each sample has some zeros, and then `before` has 1 to `split` and `after` the rest up to `last`.
fn mostly_zero(zeros: Size, split: Size, other_zeros: Size, last: Size) -> (List<F64>, List<F64>) {
  others = ramp(last, 1.0)
  (List.filled(zeros, 0.0) + others[..split], List.filled(other_zeros, 0.0) + others[split..])
}

test "mostly zeros, with a true share of 1 in 10,000, aren't called much rarer" {
  (before, after) = mostly_zero(20, 10, 435, 45)
  expect anderson_darling(before, after).statistic.is_near(21.1851, 0.00005)
  expect compare(before, after, 0.01).verdict == :different

  found = summed_probability(before, after)
  expect 0.00008 <= found.value <= 0.00013 and found.method == :approximate
}

test "mostly zeros, with a true share over 0.002, aren't significant at 0.001" {
  ((before, after), least, most) = each(
    (mostly_zero(42, 8, 908, 50), 0.00187, 0.003),
    (mostly_zero(95, 5, 4855, 50), 0.00239, 0.0039),
  )

  expect least <= summed_probability(before, after).value <= most
}

test "samples that don't overlap are told apart, though most of one is cut off at a timeout" {
  (before, after) = (ramp(10, 1.0), ramp(50, 11.0) + List.filled(139, 1000.0) + [1200.0])
  expect anderson_darling(before, after).statistic.is_near(21.2511, 0.00005)
  expect summed_probability(before, after).value <= 0.001
}

test "a plain difference is found among mostly zeros" {
  (before, after) = mostly_zero(75, 25, 4875, 50)
  expect summed_probability(before, after).value <= 0.001
}

test "a few dips in a steady reading are found, even if it also has one spike" {
  before = List.filled(29_999, 100.0) + [200.0]
  after = ramp(50) + List.filled(29_950, 100.0)

  // Fewer than one deal in 10^14 gives all 50 dips to one sample.
  found = compare(before, after, 0.05)
  expect found.verdict == :different and found.probability < 1e-12
  expect found.anderson_darling.probability.value < 1e-6
  expect found.shift_curve.at(0.05).movement == :down
}

// One deal in 100 gives `before` the spike, which makes up 98% of this statistic. Fewer than one in
// 10,000 of those has dips that add as much as these do.
test "dips in a steady reading are found, though a spike in the same sample dwarfs them" {
  before = ramp(5) + List.filled(44, 100.0) + [200.0]
  after = ramp(94, 5.0) + List.filled(4856, 100.0)
  expect summed_probability(before, after).value <= 1e-6
}

// Draws deals of this pool from the common to the very rare, and holds Anderson-Darling's
// probability to their true shares, give or take three standard errors of the drawing.
fn expect_true_to_the_deals(pool: Pool) {
  dealer = Dealer(pool)
  ranks = ranked(dealer.draws(4000))
  for level in [0.1, 0.01, 0.001, 1e-4, 1e-5, 2e-6, 3e-7] {
    deal = last_under(ranks, level) else break
    (before, after) = dealer.samples(deal.number)
    reported = anderson_darling(before, after).probability.value
    expect reported >= 0.8 * (deal.share - 3.0 * deal.error)
    if deal.share + 3.0 * deal.error < 1e-6 { expect reported <= 0.001 }
  }
}

test "wherever a large tie lies, a deal is neither called too rare nor missed" (seed: Int) {
  set_time_limit(120s)
  var rng = random.new(seed)
  (tied, others) = (any_size(edit rng, 20, 4900), rng.between(30, 100))
  expect_true_to_the_deals(pool_around(edit rng, tied, others))
}

test "with hundreds of values outside a large tie, a deal is neither called too rare nor missed" (
  seed: Int,
) {
  set_time_limit(120s)
  var rng = random.new(seed)
  (tied, others) = (any_size(edit rng, 100, 50_000), any_size(edit rng, 100, 500))
  expect_true_to_the_deals(pool_around(edit rng, tied, others))
}

test "the shares from drawing deals agree with exact probabilities" {
  dealer = Dealer(Pool { copies: [3, 1, 200, 2, 5, 1, 8, 1], size: 40 })
  ranks = ranked(dealer.draws(20_000))
  for level in [0.1, 1e-3, 1e-6] {
    deal = last_under(ranks, level) else panic("this pool has rarer deals")
    (before, after) = dealer.samples(deal.number)
    exact = anderson_darling(before, after).probability
    expect exact.method == :exact and deal.share.is_near(exact.value, 3.0 * deal.error)
    expect deal.error < 0.1 * deal.share
  }
}
