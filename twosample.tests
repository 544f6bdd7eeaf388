import random
import ./model/rare_deals { Dealer, Pool, any_size, last_under, pool_around, ranked }
import ./stats/helpers { SmallSample, all_deals, binomial, floats, ramp, tie_patterns, tied_deals }

fn response_times(edit rng: random.Rng, size: Size) -> List<F64> {
  List.filled_by(size, _ => 100.0 * (0.3 * rng.normal()).exp())
}

fn probabilities_of(found: Comparison) -> List<Probability> {
  [
    found.kolmogorov_smirnov.probability,
    found.anderson_darling.probability,
    found.weighted_gap.probability,
  ]
}

test "4 and 4 that don't overlap differ at 0.05, since 2 deals in 70 do that" {
  found = compare([3.0, 1.0, 4.0, 2.0], [8.0, 5.0, 7.0, 6.0], 0.05)
  expect found.verdict == :different and found.probability == 2.0 / 70.0
  expect probabilities_of(found).all(p => p == Probability { value: 2.0 / 70.0, method: :exact })
}

test "a probability equal to the level is significant" {
  expect compare([-1.0], ramp(39), 0.05).verdict == :different
  expect compare([-1.0], ramp(38), 0.05).verdict == :no_difference_found
}

test "when only the slowest responses get worse, only the highest percentiles move" {
  var rng = random.new(1)
  before = response_times(edit rng, 5000)
  after = response_times(edit rng, 5000).map(time => if time > 185.0 { 3.0 * time } else { time })
  found = compare(before, after, 0.05)
  expect found.verdict == :different and found.kolmogorov_smirnov.probability.value > 0.05
  expect found.shift_curve.at(99.5).movement == :up
  expect found.shift_curve.moved().any(point => point.percentile == 99.5)
  expect found.shift_curve.moved().all(point => point.percentile >= 98.0)
}

fn bands_at(curve: ShiftCurve, percentiles: [F64]) -> List<(F64, F64)> {
  percentiles.map(percentile => curve.at(percentile)).map(point => (point.low, point.high))
}

// The bands in these two tests come from a separate program, which counted deals in whole numbers.
test "the README's example gives what it shows" {
  before = ramp(1000, 1.0)
  found = compare(before, before.map(ms => if ms > 950.0 { 2.0 * ms } else { ms }), 0.05)
  expect found.verdict == :different and "{found.kolmogorov_smirnov.gap}" == "1/20"
  expect found.shift_curve.moved().map(point => (point.percentile, point.shift))
    == [(98.0, 980.0), (99.0, 990.0)]
  expect bands_at(found.shift_curve, [1.0, 50.0, 97.0, 98.0, 99.0])
    == [(-17.0, 22.0), (-83.0, 83.0), (-34.0, 1014.0), (922.0, 1015.0), (944.0, 1015.0)]
}

test "the band alone has known ends, when the spread has grown" {
  curve = shift_curve(ramp(60), ramp(90).map(value => value * value), 0.05)
  expect bands_at(curve, [25.0, 50.0, 75.0]) == [(22.0, 1835.0), (455.0, 4327.0), (1892.0, 6845.0)]
}

test "input with no answer is refused" {
  expect compare([], [1.0], 0.05) fails :empty(:before)
  expect compare([1.0], [2.0, F64.nan()], 0.05) fails :not_finite(:after, 1)
  expect compare([1.0], [2.0], each(0.0, 1.0, -0.1, 5.0, F64.nan())) fails :bad_significance(_)
}

test "every call names the sample that it refuses" {
  cases: List<(List<F64>, List<F64>, Problem)> = [
    ([], [1.0], :empty(:before)),
    ([1.0], [], :empty(:after)),
    ([2.0, -F64.infinity()], [1.0], :not_finite(:before, 1)),
    ([1.0], [F64.nan(), 2.0], :not_finite(:after, 0)),
  ]

  for (before, after, problem) in cases {
    expect compare(before, after, 0.05) fails problem
    expect kolmogorov_smirnov(before, after) fails problem
    expect anderson_darling(before, after) fails problem
    expect shift_curve(before, after, 0.05) fails problem
  }
}

test "a sample doesn't differ from itself" {
  values = ramp(each(1, 2, 60), 5.0, each(0.0, 1.0))
  found = compare(values, values, each(5e-324, 0.05, 1.0 - 1e-16))
  expect found.verdict == :no_difference_found and found.probability == 1.0
  expect found.shift_curve.points().all(point => point.shift == 0.0 and point.movement == :unclear)
}

test "a shift keeps its direction at both ends of the floats" {
  size = each(F64.max_value(), 5e-324)
  found = compare(List.filled(30, -size), List.filled(30, size), 0.05)
  expect found.verdict == :different and found.shift_curve.at(50.0).movement == :up
}

test "the parts give alone what they give together" (a: SmallSample, b: SmallSample) {
  (before, after) = (floats(a), floats(b))
  found = compare(before, after, 0.75)
  expect found.kolmogorov_smirnov == kolmogorov_smirnov(before, after)
  expect found.anderson_darling == anderson_darling(before, after)
  expect found.shift_curve.points() == shift_curve(before, after, 0.25).points()
}

test "swapping the samples changes no probability" (seed: Int, size: u8, other: u8, added: u8) {
  set_time_limit(120s)
  var rng = random.new(seed)
  before = response_times(edit rng, Int(size) + 1).map(time => (time / 20.0).round())
  after = response_times(edit rng, Int(other) + 1).map(time => ((time + F64(added)) / 20.0).round())
  (forward, backward) = (compare(before, after, 0.05), compare(after, before, 0.05))
  expect probabilities_of(forward) == probabilities_of(backward)
  expect forward.kolmogorov_smirnov == backward.kolmogorov_smirnov
  expect probabilities_of(forward).all(p => 0.0 < p.value <= 1.0)
  expect forward.verdict == :different or forward.shift_curve.moved().is_empty()
}

test "over every deal of a few values, false alarms stay within every level" {
  set_time_limit(120s)
  pooled = ramp(10, 0.0, each(1.0, 0.7, 0.3)).map(value => value.floor())
  comparisons = all_deals(pooled, each(1..=5)).map(((a, b)) => compare(a, b, 0.6))
  for i, probability in comparisons.map(found => found.probability).sorted() {
    expect F64(i + 1) / F64(comparisons.size) <= probability + 1e-15
  }

  expect comparisons.all(
    found => found.verdict == :different or found.shift_curve.moved().is_empty()
  )
}

// The most that the false alarm rate exceeds any level by, over every deal, as a share of the
// level.
fn excess_alarms(copies: [Int], size: Int) -> F64 {
  found = tied_deals(copies, size)
    .map(deal => (compare(deal.before, deal.after, 0.05).probability, deal.ways))

  var alarms = 0, excess = 0.0
  for (level, ways) in found.sorted() {
    alarms += ways
    excess = max(excess, F64(alarms) / F64(binomial(copies.sum(), size)) / level - 1.0)
  }

  excess
}

test "false alarms stay within every level, however eight values tie" {
  set_time_limit(120s)
  size = each(1..=4)
  for copies in tie_patterns(8) { expect excess_alarms(copies, size) == 0.0 }
}

test "false alarms stay within every level, for the ties that Simes' rule gets wrong" {
  set_time_limit(120s)
  expect excess_alarms([1, 3, 5, 3, 2], 6) == 0.0

  // This has too many deals for a share to be rounded to a whole number of them.
  expect excess_alarms([2, 3, 1, 57, 4, 29], 8) <= 1e-12
}

test "false alarms stay within every level, where there are too many deals to list" {
  set_time_limit(120s)
  expect excess_alarms(List.filled(200, 1), 1) == 0.0
  expect excess_alarms(List.filled_by(46, i => 1 + i % 3), 2) == 0.0
}

// The chance that a sample of this size gets `count` of the pool's `marked` values.
fn hypergeometric(total: Int, marked: Int, size: Int, count: Int) -> F64 {
  var chance = F64(binomial(size, count))
  for i in 0..size {
    chance *= F64(if i < count { marked - i } else { total - marked - (i - count) })
      / F64(total - i)
  }

  chance
}

// Anderson-Darling's approximation is far too small here. These alarms are too rare to wait for, so
// this draws deals with each number of zeros in turn, and weighs them by its chance.
test "false alarms stay within a strict level, when most values are zero" {
  set_time_limit(120s)
  var rng = random.new(1), others = ramp(45, 1.0), rate = 0.0
  for count in 0..=30 {
    for _ in 0..8 {
      rng.shuffle(edit others)
      before = List.filled(30 - count, 0.0) + others[..count]
      after = List.filled(425 + count, 0.0) + others[count..]
      found = compare(before, after, 1e-6)
      expect found.anderson_darling.probability.method == :approximate
      if found.verdict == :different { rate += hypergeometric(500, 45, 30, count) / 8.0 }
    }
  }

  expect 1e-8 <= rate <= 1e-6
}

test "a few dips in a steady reading are found, even if it also has one spike" {
  before = List.filled(29_999, 100.0) + [200.0]
  after = ramp(50) + List.filled(29_950, 100.0)

  // Fewer than one deal in 10^14 gives all 50 dips to one sample.
  found = compare(before, after, 0.05)
  expect found.verdict == :different and found.probability < 1e-12
  expect found.anderson_darling.probability.value < 1e-6
  expect found.shift_curve.at(0.05).movement == :down
}

test "three values are as unusual among a million as they are among ten thousand" {
  chances = [10_000, 1_000_400].map(size => {
    anderson_darling([0.01, 0.1, 0.4], ramp(size, 0.0, 1.0 / F64(size))).probability.value
  })

  expect (chances[1] / chances[0]).is_near(1.0, 0.05)
}

test "a 95% band misses at most 5% of the time, when three equal values follow a thousand" {
  set_time_limit(120s)
  percentiles = ramp(161, -8.0, 0.1).map(log_odds => 100.0 / (1.0 + log_odds.exp()))
  var rng = random.new(1), misses = 0
  for _ in 0..1000 {
    curve = shift_curve(List.filled_by(1000, _ => 100.0 * rng.float()), [0.0, 0.0, 0.0], 0.05)

    // Each true percentile of `before` is the percentile itself, and has moved to 0.
    points = percentiles.map(percentile => curve.at(percentile))
    if not points.all(point => point.low <= -point.percentile <= point.high) { misses += 1 }
  }

  expect misses <= 50
}

// Anderson-Darling's probability, which has to be the same after a swap, and in `compare`.
fn summed_probability(before: [F64], after: [F64]) -> Probability {
  alone = anderson_darling(before, after)
  expect anderson_darling(after, before) == alone
  expect compare(before, after, 0.05).anderson_darling == alone
  alone.probability
}

// Each sample has some zeros, and then `before` has 1 to `split` and `after` the rest up to `last`.
fn mostly_zero(zeros: Size, split: Size, other_zeros: Size, last: Size) -> (List<F64>, List<F64>) {
  others = ramp(last, 1.0)
  (List.filled(zeros, 0.0) + others[..split], List.filled(other_zeros, 0.0) + others[split..])
}

test "mostly zeros, with a true share of 1 in 10,000, aren't called much rarer" {
  (before, after) = mostly_zero(20, 10, 435, 45)
  expect anderson_darling(before, after).statistic.is_near(21.1851, 0.00005)
  expect compare(before, after, 0.01).verdict == :different

  found = summed_probability(before, after)
  expect 0.00008 <= found.value <= 0.00013 and found.method == :approximate
}

test "mostly zeros, with a true share over 0.002, aren't significant at 0.001" {
  ((before, after), least, most) = each(
    (mostly_zero(42, 8, 908, 50), 0.00187, 0.003),
    (mostly_zero(95, 5, 4855, 50), 0.00239, 0.0039),
  )

  expect least <= summed_probability(before, after).value <= most
}

test "samples that don't overlap are told apart, though most of one is cut off at a timeout" {
  (before, after) = (ramp(10, 1.0), ramp(50, 11.0) + List.filled(139, 1000.0) + [1200.0])
  expect anderson_darling(before, after).statistic.is_near(21.2511, 0.00005)
  expect summed_probability(before, after).value <= 0.001
}

test "a plain difference is found among mostly zeros" {
  (before, after) = mostly_zero(75, 25, 4875, 50)
  expect summed_probability(before, after).value <= 0.001
}

// One deal in 100 gives `before` the spike, which makes up 98% of this statistic. Fewer than one in
// 10,000 of those has dips that add as much as these do.
test "dips in a steady reading are found, though a spike in the same sample dwarfs them" {
  before = ramp(5) + List.filled(44, 100.0) + [200.0]
  after = ramp(94, 5.0) + List.filled(4856, 100.0)
  expect summed_probability(before, after).value <= 1e-6
}

fn errors_among(size: Size, errors: Size) -> List<F64> {
  List.filled(size - errors, 0.0) + List.filled(errors, 1.0)
}

// The probabilities in these two tests were worked out in whole numbers.
test "Kolmogorov-Smirnov sees rare errors in large samples" {
  set_time_limit(120s)
  (size, errors, more_errors, gap, share) = each(
    (20_000, 20, 50, "3/2000", 0.00043533395740712503),
    (1_000_000, 1000, 1200, "1/5000", 0.000021591027928696862),
  )

  found = kolmogorov_smirnov(errors_among(size, errors), errors_among(size, more_errors))
  expect "{found.gap}" == gap
  expect (found.probability.value / share).is_near(1.0, 1e-12)
  expect found.probability.method == :exact
}

test "Kolmogorov-Smirnov sees rare values on both sides of a tie, alone and in a comparison" {
  before = ramp(10, -10.0) + ramp(20, 1.0) + List.filled(19_970, 0.0)
  after = ramp(10, -10.0) + ramp(70, 1.0) + List.filled(29_920, 0.0)
  found = kolmogorov_smirnov(before, after)
  expect "{found.gap}" == "1/600"
  expect (found.probability.value / 0.000025843000618706742).is_near(1.0, 1e-12)
  expect found.probability.method == :exact
  expect kolmogorov_smirnov(after, before) == found

  compared = compare(before, after, 0.05)
  expect compared.kolmogorov_smirnov == found and compared.verdict == :different
}

test "past its limit Kolmogorov-Smirnov misses the README's rare errors, and `compare` doesn't" {
  set_time_limit(120s)
  found = compare(errors_among(1_000_000, 2400), errors_among(1_000_000, 2800), 0.05)
  expect found.kolmogorov_smirnov.probability.value > 0.99
  expect found.kolmogorov_smirnov.probability.method == :approximate
  expect found.verdict == :different and found.anderson_darling.probability.value < 1e-6
}

test "30 and 30 with no ties have a known approximate probability" {
  found = summed_probability(ramp(30, 1.0), ramp(30, 7.5))
  expect found.value.is_near(0.010382, 0.0000005) and found.method == :approximate
}

// Draws deals of this pool from the common to the very rare, and holds Anderson-Darling's
// probability to their true shares, give or take three standard errors of the drawing.
fn expect_true_to_the_deals(pool: Pool) {
  dealer = Dealer(pool)
  ranks = ranked(dealer.draws(4000))
  for level in [0.1, 0.01, 0.001, 1e-4, 1e-5, 2e-6, 3e-7] {
    deal = last_under(ranks, level) else break
    (before, after) = dealer.samples(deal.number)
    reported = anderson_darling(before, after).probability.value
    expect reported >= 0.8 * (deal.share - 3.0 * deal.error)
    if deal.share + 3.0 * deal.error < 1e-6 { expect reported <= 0.001 }
  }
}

test "wherever a large tie lies, a deal is neither called too rare nor missed" (seed: Int) {
  set_time_limit(120s)
  var rng = random.new(seed)
  (tied, others) = (any_size(edit rng, 20, 4900), rng.between(30, 100))
  expect_true_to_the_deals(pool_around(edit rng, tied, others))
}

test "so it is in larger pools, with more values outside the tie" (seed: Int) {
  set_time_limit(120s)
  var rng = random.new(seed)
  (tied, others) = (any_size(edit rng, 100, 50_000), any_size(edit rng, 100, 500))
  expect_true_to_the_deals(pool_around(edit rng, tied, others))
}

test "the shares from drawing deals agree with exact probabilities" {
  dealer = Dealer(Pool { copies: [3, 1, 200, 2, 5, 1, 8, 1], size: 40 })
  ranks = ranked(dealer.draws(20_000))
  for level in [0.1, 1e-3, 1e-6] {
    deal = last_under(ranks, level) else panic("this pool has rarer deals")
    (before, after) = dealer.samples(deal.number)
    exact = anderson_darling(before, after).probability
    expect exact.method == :exact and deal.share.is_near(exact.value, 3.0 * deal.error)
    expect deal.error < 0.1 * deal.share
  }
}

test "`at` can show a move between the points that `moved` lists" {
  before = ramp(3000, 1.0)
  found = compare(before, before.map(ms => if ms > 2970.0 { 2.0 * ms } else { ms }), 0.05)
  expect found.verdict == :different and found.shift_curve.moved().is_empty()

  point = found.shift_curve.at(99.75)
  expect (point.shift, point.low, point.high) == (2993.0, 2951.0, F64.infinity())
  expect point.movement == :up
}

test "a swap negates each shift, but needn't mirror the band" {
  (few, many) = (ramp(10, 901.0), ramp(1000, 1.0))
  (forward, backward) = (compare(few, many, 0.05), compare(many, few, 0.05))
  expect forward.probability == backward.probability
  expect forward.shift_curve.moved().map(point => (point.percentile, point.movement))
    == ramp(7, 44.0).map(percentile => (percentile, Movement.down))
  expect backward.shift_curve.moved().map(point => (point.percentile, point.movement))
    == ramp(43, 44.0).map(percentile => (percentile, Movement.up))

  (down, up) = (forward.shift_curve.at(50.0), backward.shift_curve.at(50.0))
  expect (down.shift, down.low, down.high) == (-405.0, -820.0, -41.0)
  expect (up.shift, up.low, up.high) == (405.0, 345.0, 465.0)
}
