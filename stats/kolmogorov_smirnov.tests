import math
import random
import ./helpers { SmallSample, binomial, curves_of, floats, height, plain_probability, ramp }
import ./probability { Method }
import ./runs { Run }

test "the gap is in lowest terms, and is placed where it's first reached" {
  found = run(curves_of([1.0, 2.0, 5.0, 6.0], [3.0, 4.0, 7.0, 8.0]))
  expect "{found.gap}" == "1/2" and found.at == 2.0
}

test "no gap opens in the middle of a tie" {
  expect run(curves_of([4.0, 4.0, 4.0], [4.0, 4.0])).gap == Fraction(0, 1)
  expect run(curves_of([1.0, 2.0, 2.0], [2.0, 2.0, 2.0, 3.0])).gap == Fraction(1, 3)
}

test "the gap is what counting at every value gives" (before: SmallSample, after: SmallSample) {
  gaps = List.filled_by(8, x => {
    (before.count(v => v <= x) * after.size - after.count(v => v <= x) * before.size).abs()
  })

  largest = gaps.max() else panic("there are eight gaps")
  gap = run(curves_of(floats(before), floats(after))).gap
  expect gap.numerator * before.size * after.size == largest * gap.denominator
  expect gap.numerator.gcd(gap.denominator) == 1
}

fn plain_gap(before: [F64], after: [F64]) -> F64 {
  gaps = (before + after).map(x => (height(before, x) - height(after, x)).abs())
  gaps.max() else panic("samples aren't empty")
}

test "the probability is what listing every deal gives" (a: SmallSample, b: SmallSample) {
  (before, after) = (floats(a), floats(b))
  expect run(curves_of(before, after)).probability
    == Probability { value: plain_probability(before, after, plain_gap), method: :exact }
}

test "equal sizes match the formula of Gnedenko and Korolyuk, worked out in whole numbers" {
  (start, expected) = each((59.5, 0.001478117952199698), (499.5, 7.399507995628054e-300))
  found = run(curves_of(ramp(500), ramp(500, start))).probability
  expect found.method == :exact and (found.value / expected).is_near(1.0, 1e-12)
}

test "the limit has Kolmogorov's tabled percentage points" {
  (x, tail) = each((0.5196, 0.95), (0.8276, 0.5), (1.2238, 0.1), (1.3581, 0.05), (1.9495, 0.001))
  expect (kolmogorov_tail(x) / tail).is_near(1.0, 5e-4)
}

expect kolmogorov_tail(0.0) == 1.0 and kolmogorov_tail(1e-12) == 1.0
expect kolmogorov_tail(1.0 - 1e-15).is_near(kolmogorov_tail(1.0), 1e-14)

test "the approximation is close to the exact probability, and errs on the large side" {
  (small, large, most) = each((101, 20_011, 1.12), (1000, 3001, 1.05), (2000, 2000, 1.01))
  curves = curves_of(ramp(small), ramp(large, 0.5))
  largest_lead =
    small * (1.36 * (F64(large) * F64(small + large) / F64(small)).sqrt()).to_int_clamped()
  exact = Interleavings(curves).share_reaching(seen => is_as_wide(curves.sizes, seen, largest_lead))
  expect 1.0 <= approximate_probability(curves.sizes, largest_lead).value / exact.value <= most
}

test "only large samples are approximated" {
  (size, method) = each((10_000, Method.exact), (10_001, Method.approximate))
  found = run(curves_of(ramp(10_000), ramp(size, 199.5))).probability
  expect found.method == method and found.value.is_near(0.036, 0.001)
}

test "a sample of 100 is counted exactly, however large the other is" {
  large = List.filled(500_000, 0.0) + List.filled(500_001, 1.0)
  small = List.filled(62, 0.0) + List.filled(38, 1.0)
  found = run(if each(true, false) { curves_of(small, large) } else { curves_of(large, small) })

  // This sum of hypergeometric terms was worked out in whole numbers.
  expect found.probability.value.is_near(0.020972361734919127, 1e-11)
  expect found.probability.method == :exact
  expect run(curves_of(small + [1.0], large)).probability.method == :approximate
}

// A pool with one huge tie. `rare` has how many of each other value the samples got, in order, and
// the first `below` of those values lie below the tie.
data RarePool { sizes: Counts, rare: List<Counts>, below: Int }

fn RarePool.curves(self) -> Curves {
  var runs = copy @rare, seen = Counts { before: 0, after: 0 }, steps = List<Counts>()
  outside = Counts { before: runs.sum(each => each.before), after: runs.sum(each => each.after) }
  runs.insert(@below, @sizes.minus(outside))
  for tied in runs {
    seen = Counts { before: seen.before + tied.before, after: seen.after + tied.after }
    steps.push(seen)
  }

  Curves { sizes: @sizes, values: ramp(steps.size), steps }
}

fn RarePool.largest_lead(self) -> Int {
  @curves().steps.map(step => lead(@sizes, step).abs()).max() else panic("there's always the tie")
}

// The chance that the rare values are dealt like this. The tie takes whatever room is left.
fn RarePool.chance(self) -> F64 {
  var chance = 1.0, room = @sizes
  for run in @rare {
    chance *= F64(binomial(run.total(), run.before))
    for i in 0..run.before { chance *= F64(room.before - i) / F64(room.total() - i) }
    for i in 0..run.after {
      chance *= F64(room.after - i) / F64(room.total() - run.before - i)
    }

    room = room.minus(run)
  }

  chance
}

fn RarePool.all_deals(self) -> List<RarePool> {
  var deals: List<List<Counts>> = [[]]
  for run in @rare {
    deals = deals.flat_map(deal => List.filled_by(run.total() + 1, before => {
      deal + [Counts { before, after: run.total() - before }]
    }))
  }

  deals.map(rare => RarePool { sizes: @sizes, rare, below: @below })
}

test "around a huge tie, the probability is what listing every deal of the rest gives" (seed: Int) {
  set_time_limit(120s)
  var rng = random.new(seed)
  (size, other) = each((10_001, 10_001), (101, 2_000_000), (300_000, 20_000))
  rare = List.filled_by(rng.between(0, 4), _ => {
    tied = rng.between(1, 8)
    before = rng.between(0, tied)
    Counts { before, after: tied - before }
  })

  sizes = Counts { before: size + rng.below(3), after: other + rng.below(3) }
  pool = RarePool { sizes, rare, below: rng.between(0, rare.size) }
  observed = pool.largest_lead()
  as_extreme = pool.all_deals().filter(deal => deal.largest_lead() >= observed)
  found = run(pool.curves()).probability
  expect (found.value / math.sum_of(as_extreme, deal => deal.chance())).is_near(1.0, 1e-12)
  expect found.method == :exact
}

// The share with this run dealt at once, and with every value dealt singly.
fn both_ways(
  interleavings: Interleavings,
  tie: Run,
  largest_lead: Int,
) -> (Probability, Probability) {
  sizes = interleavings.sizes
  (
    interleavings.share_reaching_around(tie, seen => is_as_wide(sizes, seen, largest_lead)),
    interleavings.share_reaching(seen => is_as_wide(sizes, seen, largest_lead)),
  )
}

test "dealing any one run at once gives the same share" (a: SmallSample, b: SmallSample) {
  interleavings = Interleavings(curves_of(floats(a), floats(b)))
  for index in 0..interleavings.stops.size {
    for largest_lead in 0..=a.size * b.size {
      (at_once, singly) =
        both_ways(interleavings, interleavings.run_from_front(index), largest_lead)
      expect at_once == singly
    }
  }
}

test "dealing a tie at once keeps the share, with hundreds of values outside it and far into the tail" (
  seed: Int,
) {
  set_time_limit(120s)
  var rng = random.new(seed)
  rare = List.filled_by(rng.between(1, 200), _ => Counts { before: rng.below(2), after: 1 })
  sizes = Counts { before: rng.between(201, 1000), after: rng.between(201, 3000) }
  pool = RarePool { sizes, rare, below: rng.between(0, rare.size) }
  interleavings = Interleavings(pool.curves())
  (at_once, singly) = both_ways(interleavings, interleavings.longest_run(), pool.largest_lead())
  expect (at_once.value / singly.value).is_near(1.0, 1e-12)
}

// These shares were worked out in whole numbers.
test "5,000 values outside the tie are counted exactly, and 5,001 aren't" {
  set_time_limit(120s)
  (fewer, more) = (Counts { before: 230, after: 270 }, Counts { before: 270, after: 230 })
  (rare, below, share) = each(
    (List.filled(1, Counts { before: 2400, after: 2600 }), 0, 0.004830365570095229),
    (List.filled(1, Counts { before: 1300, after: 3700 }), 1, 1.5792519361791136e-263),
    (List.filled(5, fewer) + List.filled(5, more), 5, 0.00014134818885347413),
  )

  pool = RarePool { sizes: Counts { before: 1_000_000, after: 1_000_000 }, rare, below }
  found = run(pool.curves()).probability
  expect found.method == :exact and (found.value / share).is_near(1.0, 1e-11)

  beyond = RarePool { ..pool, rare: rare + [Counts { before: 1, after: 0 }] }
  expect run(beyond.curves()).probability.method == :approximate
}
