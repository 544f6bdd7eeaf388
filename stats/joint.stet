// Counts the interleavings in which any of the three tests is significant. That takes all three
// statistics of each deal, so it's only done where the deals can be listed in full.

import math
import ./anderson_darling as ad
import ./curves { lead }
import ./interleavings { Interleavings }
import ./partials { Partial, Tally, extended, rescore, undealt }
import ./probability { Chance }
import ./weighted_gap

// The most partial deals to list. It's enough for any 14 values.
const max_partials = 1 << 14

// The tests add up their probabilities in another order. One that's within this share of the level
// is taken to be equal to it but for rounding.
const rounding_allowance = 1e-8

// The three tests' statistics, as far as a deal has gone.
data Statistics { largest: F64 = 0.0, summed: F64 = 0.0, weighted: F64 = 0.0 }

// Returns none if there would be too many partial deals to list.
pub fn share_significant(interleavings: Interleavings, level: F64) -> Chance? {
  if not can_list(interleavings) { return none }

  sizes = interleavings.sizes
  var deals = undealt(Statistics {})
  for index in 0..interleavings.stops.size {
    run = interleavings.run_from_front(index)
    deals = extended(deals, run, sizes)
    rescore(edit deals, interleavings.stops[index], (so_far, seen) => Statistics {
      largest: max(so_far.largest, F64(lead(sizes, seen).abs())),
      summed: so_far.summed + ad.term(sizes, seen, run.tied),
      weighted: max(so_far.weighted, weighted_gap.log_ratio(sizes, seen)),
    })
  }

  shares = shares_of(deals)
  largest = critical_value(deals.map(deal => deal.score.largest), shares, level, gap => gap)
  summed = critical_value(deals.map(deal => deal.score.summed), shares, level, ad.least_equal_to)
  weighted = critical_value(
    deals.map(deal => deal.score.weighted),
    shares,
    level,
    weighted_gap.least_equal_to,
  )

  var significant = 0.0
  for i, deal in deals {
    found = deal.score
    if found.largest >= largest or found.summed >= summed or found.weighted >= weighted {
      significant += shares[i]
    }
  }

  // Rounding can take the sum of all the shares just past 1.
  interleavings.exact(min(significant, 1.0)).value
}

fn can_list(interleavings: Interleavings) -> Bool {
  var tally = Tally.undealt(), listed = 0
  for index in 0..interleavings.stops.size {
    run = interleavings.run_from_front(index)
    listed += tally.size_when_extended(run, interleavings.sizes)
    if listed > max_partials { return false }
    tally = tally.extended(run, interleavings.sizes)
  }

  true
}

// Each deal's share of the interleavings. They're counted in units that can't overflow.
fn shares_of(deals: [Partial<Statistics>]) -> List<F64> {
  log_unit = deals.map(deal => deal.log_ways).max() else panic("there's always a deal")
  ways = deals.map(deal => (deal.log_ways - log_unit).exp())
  all_ways = math.sum(ways)
  ways.map(count => count / all_ways)
}

// The least of the statistics whose probability is within the level, or infinity if there's none.
fn critical_value(
  statistics: [F64],
  shares: [F64],
  level: F64,
  least_equal_to: pure fn(F64) -> F64,
) -> F64 {
  order = List.filled_by(statistics.size, i => i).sorted_by(i => -statistics[i])
  var critical = F64.infinity(), probability = 0.0, counted = 0
  for i in order {
    while counted < order.size and statistics[order[counted]] >= least_equal_to(statistics[i]) {
      probability += shares[order[counted]]
      counted += 1
    }

    if probability > level * (1.0 + rounding_allowance) { break }
    critical = statistics[i]
  }

  critical
}
