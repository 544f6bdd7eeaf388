import math
import random
import ./helpers { SmallSample, curves_of, floats, plain_anderson_darling, plain_probability, ramp }
import ./search { turning_point }

expect run(curves_of([1.0, 2.0], [3.0, 4.0])).statistic.is_near(5.0 / 3.0, 1e-15)
expect run(curves_of([1.0, 1.0], [1.0])).probability.value == 1.0

test "the statistic is the integral that defines it" (a: SmallSample, b: SmallSample) {
  (before, after) = (floats(a), floats(b))
  expect statistic_of(curves_of(before, after))
    .is_near(plain_anderson_darling(before, after), 1e-13)
}

test "without ties, the limit has the percentage points of Marsaglia and Marsaglia (2004)" {
  interleavings = Interleavings(curves_of(ramp(20_000), ramp(20_000, 0.5)))
  for (statistic, tail) in [(1.9329578, 0.1), (2.4923672, 0.05), (3.878125, 0.01)] {
    expect (approximate_probability(interleavings, statistic).value / tail).is_near(1.0, 0.005)
  }
}

test "the probability is what listing every deal gives" (a: SmallSample, b: SmallSample) {
  (before, after) = (floats(a), floats(b))
  expect run(curves_of(before, after)).probability == Probability {
    value: plain_probability(before, after, plain_anderson_darling),
    method: :exact,
  }
}

test "only two ways to deal 20 and 20 keep the samples apart" {
  found = run(curves_of(ramp(20), ramp(20, 20.0))).probability
  expect found.method == :exact and (found.value * 137_846_528_820.0).is_near(2.0, 1e-9)
}

test "large samples of few distinct values are counted exactly" {
  before = List.filled(2990, 0.0) + List.filled(9, 1.0) + List.filled(1, 2.0)
  after = List.filled(4960, 0.0) + List.filled(29, 1.0) + List.filled(11, 2.0)
  found = run(curves_of(before, after)).probability

  // This sum of hypergeometric terms was worked out in whole numbers.
  expect found.method == :exact and found.value.is_near(0.009032311836373328, 1e-12)
}

test "near the usual levels, the approximation is within a fifth of the exact probability" {
  (small, large) = each((15, 16), (5, 40), (3, 70))
  width = each(1.0, 3.0)
  pooled = ramp(small + large).map(value => (value / width).floor())
  interleavings = Interleavings(curves_of(pooled[..small], pooled[small..]))
  for statistic in [1.9, 2.5, 3.9] {
    exact = exact_probability(interleavings, statistic) else panic("these sizes are small")
    expect (approximate_probability(interleavings, statistic).value / exact.value).is_near(1.0, 0.2)
  }
}

// The chance of a statistic this large, for pools too large to count exactly. `short[i][j]` is the
// chance that `before` has i values so far, and that the sum is j 400ths of the way there.
fn probability_on_a_grid(interleavings: Interleavings, statistic: F64) -> F64 {
  sizes = interleavings.sizes
  var short = List.filled(sizes.before + 1, [0.0; 400]), dealt = 0
  short[0][0] = 1.0
  for stop in interleavings.stops {
    for place in dealt..stop {
      for i in reverse 0..sizes.before {
        for j in 0..400 {
          taken = short[i][j] * min(F64(sizes.before - i) / F64(sizes.total() - place), 1.0)
          short[i][j] -= taken
          short[i + 1][j] += taken
        }
      }
    }

    for before in max(0, stop - sizes.after)..=min(stop, sizes.before) {
      added = term(sizes, Counts { before, after: stop - before }, stop - dealt)
      slide(edit short[before], 400.0 * added / statistic)
    }

    dealt = stop
  }

  1.0 - math.sum(short[sizes.before])
}

// Moves each chance up by this distance, split between the two nearest cells.
fn slide(edit cells: [F64], distance: F64) {
  (whole, part) = (Int(distance), distance - distance.floor())
  for j in reverse 0..cells.size {
    chance = replace(edit cells[j], 0.0)
    if j + whole < cells.size { cells[j + whole] += chance * (1.0 - part) }
    if j + whole + 1 < cells.size { cells[j + whole + 1] += chance * part }
  }
}

test "the grid agrees with the exact count" {
  interleavings = Interleavings(curves_of(ramp(5), ramp(30) + List.filled(20, 27.0)))
  exact = exact_probability(interleavings, 3.0) else panic("these sizes are small")
  expect (probability_on_a_grid(interleavings, 3.0) / exact.value).is_near(1.0, 0.02)
}

test "a trusted approximation is over a third of the truth, even with a tie near the top" {
  set_time_limit(120s)
  (before, total) = each((3, 1000), (6, 1000), (10, 300), (40, 150))
  end = total - each(1, 2, 20, 50)
  tied = each(3, 4, 20, 100, end)
  interleavings = Interleavings {
    sizes: Counts { before, after: total - before },
    stops: List.filled_by(total, i => i + 1).filter(stop => stop <= end - tied or stop >= end),
  }

  for trusted in [least_trusted(interleavings), 2.0 * least_trusted(interleavings)] {
    statistic = turning_point(x => share_by_bridge(interleavings, x) <= trusted)
    expect probability_on_a_grid(interleavings, statistic) <= 3.0 * trusted
  }
}

// Of all the ways to deal 2 and 98, these have the closest statistics, going by exact fractions.
test "statistics that are nearly equal aren't taken to be equal" {
  (first, second, as_extreme) = each((46.0, 64.0, 3604.0), (30.0, 51.0, 3602.0))
  rest = ramp(100).filter(value => value != first and value != second)
  expect run(curves_of([first, second], rest)).probability.value == as_extreme / 4950.0
}

test "more interleavings than a float can hold are still counted" {
  sizes = Counts { before: 1200, after: 1200 }
  interleavings = Interleavings { sizes, stops: [600, 1200, 1800, 2400] }
  exact = exact_probability(interleavings, 2.0) else panic("there are only four values")
  expect (exact.value / share_by_bridge(interleavings, 2.0)).is_near(1.0, 0.01)
  expect (approximate_probability(interleavings, 2.0).value / exact.value).is_near(1.1, 0.03)
}

// These pools are large enough for their squares to be merged.
test "once a sample dwarfs the other, more of it hardly changes the probability" (seed: Int) {
  set_time_limit(120s)
  var rng = random.new(seed)
  before = rng.between(1, 12)
  statistic = 1.9 + 2.0 * rng.float()
  chances = [20_000, rng.between(20_000, 1_100_000)].map(after => {
    approximate_probability(Interleavings.untied(Counts { before, after }), statistic).value
  })

  expect (chances[1] / chances[0]).is_near(1.0, 0.03)
}

// A random deal of a pool that's one tie, but for some distinct values below it and above it.
fn deal_around_a_tie(edit rng: random.Rng, sizes: Counts, below: Size, above: Size) -> Curves {
  var steps = List<Counts>(), outside = Counts { before: 0, after: 0 }
  for _ in 0..below + above {
    room = sizes.minus(outside)
    if rng.below(room.total()) < room.before { outside.before += 1 } else { outside.after += 1 }
    steps.push(outside)
  }

  tie = sizes.minus(outside)
  steps.insert(below, steps[below - 1])
  for edit step in steps[below..] {
    step = Counts { before: step.before + tie.before, after: step.after + tie.after }
  }

  Curves { sizes, values: ramp(steps.size), steps }
}

test "a deal that one in ten outdoes isn't called rare, however large its tie" (seed: Int) {
  var rng = random.new(seed)
  before = Int(10.0.pow(3.0 + 5.0 * rng.float()))
  sizes = Counts { before, after: before + [0, 0, 1, 10, before][rng.below(5)] }
  (below, above) = (rng.between(45, 200), [0, 1, 1, 2, 5][rng.below(5)])

  deals = List.filled_by(400, _ => deal_around_a_tie(edit rng, sizes, below, above))
  statistic = deals.map(deal => statistic_of(deal)).sorted()[360]
  expect approximate_probability(Interleavings(deals[0]), statistic).value >= 0.01
}

// One value's term is the same on either side of the pool's middle, so the statistic hardly varies.
test "a lone value isn't called rare, among two huge ties and the values between them" {
  (half, between) = (each(100_000, 12_345_678, 500_000_000), each(5000, 9001))
  interleavings = Interleavings {
    sizes: Counts { before: 1, after: 2 * half - 1 },
    stops: List.filled_by(between + 1, i => half - between / 2 + i) + [2 * half],
  }

  // Half of the deals put it in the lower tie.
  steps = interleavings.stops.map(stop => Counts { before: 1, after: stop - 1 })
  statistic = statistic_of(Curves { sizes: interleavings.sizes, values: ramp(steps.size), steps })
  expect approximate_probability(interleavings, statistic).value >= 0.1
}

// These have a tiny sample, or few values outside the tie, so that they can be counted as well.
test "beside a large tie, the approximation errs a little on the large side" {
  set_time_limit(120s)
  (before, others) = each((1, 600), (2, 150), (4, 40), (12, 22), (150, 16))
  (below, tied) = (each(0, 1, others / 2, others - 1, others), 400)
  interleavings = Interleavings {
    sizes: Counts { before, after: others + tied - before },
    stops: List.filled_by(others + 1, i => if i < below { i + 1 } else { i + tied }),
  }

  for statistic in [0.05, 1.3, 4.0, 12.0] {
    exact = exact_probability(interleavings, statistic) else panic("these can be counted")
    found = approximate_probability(interleavings, statistic).value
    expect exact.value <= found <= 1.2 * exact.value + 1e-9
  }
}

// No other deal is as extreme, so losing these to rounding would leave nothing.
test "deals that have just the same statistic count, when a whole sample lies in the tie" {
  curves = curves_of(
    List.filled(8, 0.0),
    List.filled(39_992, 0.0) + ramp(60_000, 1.0) + List.filled(100_000, 1e9),
  )
  expect 1.0 <= run(curves).probability.value / 0.2.powi(8) <= 1.2
}

test "a tie is large from four values, and from a hundredth of the smaller sample" {
  (size, least) = each((5, 4), (400, 4), (401, 5), (1000, 10))
  for (tied, expected) in [(least, Approximation.bundles), (least - 1, Approximation.bridge)] {
    curves = curves_of(ramp(size), ramp(2000, 0.5) + List.filled(tied, -1.0))
    expect approximation_for(Interleavings(curves)) == expected
  }
}
