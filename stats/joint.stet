// Counts the interleavings in which any of the three tests is significant. That takes all three
// statistics of each deal, so it's only done where the deals can be listed in full.

import math
import ./anderson_darling as ad
import ./curves { Counts, lead }
import ./interleavings { Interleavings }
import ./probability { Chance }
import ./runs { Run }
import ./weighted_gap

// The most partial deals to list. It's enough for any 14 values.
const max_partials = 1 << 14

// The tests add up their probabilities in another order. One that's within this share of the level
// is taken to be equal to it but for rounding.
const rounding_allowance = 1e-8

// One way to share out the runs of ties so far. `log_ways` is the log of how many interleavings do
// so, and the last three fields are the tests' statistics.
data Partial {
  before: Int = 0,
  log_ways: F64 = 0.0,
  largest: F64 = 0.0,
  summed: F64 = 0.0,
  weighted: F64 = 0.0,
}

// Returns none if there would be too many partial deals to list.
pub fn share_significant(interleavings: Interleavings, level: F64) -> Chance? {
  if not can_list(interleavings) { return none }

  var deals: List<Partial> = [Partial {}]
  for index in 0..interleavings.stops.size {
    deals = extended(deals, interleavings.run_from_front(index), interleavings.sizes)
  }

  shares = shares_of(deals)
  largest = critical_value(deals.map(deal => deal.largest), shares, level, gap => gap)
  summed = critical_value(deals.map(deal => deal.summed), shares, level, ad.least_equal_to)
  weighted =
    critical_value(deals.map(deal => deal.weighted), shares, level, weighted_gap.least_equal_to)

  var significant = 0.0
  for i, deal in deals {
    if deal.largest >= largest or deal.summed >= summed or deal.weighted >= weighted {
      significant += shares[i]
    }
  }

  // Rounding can take the sum of all the shares just past 1.
  interleavings.exact(min(significant, 1.0)).value
}

fn can_list(interleavings: Interleavings) -> Bool {
  var tally = Map.of_pairs([(0, 1)]), listed = 0
  for index in 0..interleavings.stops.size {
    run = interleavings.run_from_front(index)
    listed += runs.count_when_extended(tally, run, interleavings.sizes)
    if listed > max_partials { return false }
    tally = runs.extended_tally(tally, run, interleavings.sizes)
  }

  true
}

fn extended(partials: [Partial], run: Run, sizes: Counts) -> List<Partial> {
  log_choices = runs.log_binomials(run.tied, min(run.tied, sizes.before))
  var longer = List<Partial>()
  for partial in partials {
    (least, most) = run.outcomes(partial.before, sizes)
    for before in least..=most {
      seen = Counts { before, after: run.dealt + run.tied - before }
      longer.push(Partial {
        before,
        log_ways: partial.log_ways + log_choices[before - partial.before],
        largest: max(partial.largest, F64(lead(sizes, seen).abs())),
        summed: partial.summed + ad.term(sizes, seen, run.tied),
        weighted: max(partial.weighted, weighted_gap.log_ratio(sizes, seen)),
      })
    }
  }

  longer
}

// Each deal's share of the interleavings. They're counted in units that can't overflow.
fn shares_of(deals: [Partial]) -> List<F64> {
  log_unit = deals.map(deal => deal.log_ways).max() else panic("there's always a deal")
  ways = deals.map(deal => (deal.log_ways - log_unit).exp())
  all_ways = math.sum(ways)
  ways.map(count => count / all_ways)
}

// The least of the statistics whose probability is within the level, or infinity if there's none.
fn critical_value(
  statistics: [F64],
  shares: [F64],
  level: F64,
  least_equal_to: pure fn(F64) -> F64,
) -> F64 {
  order = List.filled_by(statistics.size, i => i).sorted_by(i => -statistics[i])
  var critical = F64.infinity(), probability = 0.0, counted = 0
  for i in order {
    while counted < order.size and statistics[order[counted]] >= least_equal_to(statistics[i]) {
      probability += shares[order[counted]]
      counted += 1
    }

    if probability > level * (1.0 + rounding_allowance) { break }
    critical = statistics[i]
  }

  critical
}
