// The test behind the band. Like Kolmogorov-Smirnov it goes by one gap between the curves, but it
// weighs each gap by how unlikely it is at that height, so that a small one in a tail can win.

part proofs/weighted_gap

import math { pi }
import ./curves { Counts, Curves }
import ./interleavings { Interleavings, a_swap_keeps_the_interleavings }
import ./likelihood { misfit }
import ./probability { Probability }
import ./search { turning_point }

// Finding an exact critical value takes some 25 counts of the interleavings.
const max_exact_total = 20_000

// Statistics that differ by less than this are taken to be equal but for rounding.
const rounding_allowance = 1e-9

pub data WeightedGap {
  // The largest log likelihood ratio, for the curves having two heights at a value and not one.
  statistic: F64,
  // The least value at which it's that large.
  at: F64,
  probability: Probability,
}

pub fn run(curves: Curves) -> WeightedGap {
  ratios = ratios_of(curves)
  widest = ratios.find_max_by(ratio => ratio) else panic("samples aren't empty")
  first = ratios.find_where(ratio => ratio >= least_equal_to(ratios[widest]))
    else panic("the largest is among them")

  WeightedGap {
    statistic: ratios[widest],
    at: curves.values[first],
    probability: probability_of(Interleavings(curves), ratios[widest]),
  }
}

// The least statistic whose probability is no more than the significance level. It supposes that
// there are no ties, since the band has to hold for every shift, and a shift can break them.
pub fn critical_value(sizes: Counts, significance: F64) -> F64 {
  untied = Interleavings.untied(sizes)
  turning_point(statistic => probability_of(untied, statistic).value <= significance)
}

// The same for one sample's misfit against its own true curve, erring on the large side.
pub fn critical_misfit(size: Size, significance: F64) -> F64 {
  turning_point(statistic => chance_of_excursion(F64(size), statistic) <= significance)
}

fn ratios_of(curves: Curves) -> List<F64> {
  curves.steps.map(step => log_ratio(curves.sizes, step))
}

pub fn log_ratio(sizes: Counts, seen: Counts) -> F64 {
  height = F64(seen.total()) / F64(sizes.total())
  misfit(seen.before, sizes.before, height) + misfit(seen.after, sizes.after, height)
}

fn probability_of(interleavings: Interleavings, statistic: F64) -> Probability {
  if interleavings.sizes.total() <= max_exact_total {
    exact_probability(interleavings, statistic)
  } else {
    approximate_probability(interleavings.sizes, statistic)
  }
}

// The least statistic that counts as being as extreme as this one.
pub fn least_equal_to(statistic: F64) -> F64 { statistic - rounding_allowance }

fn exact_probability(interleavings: Interleavings, statistic: F64) -> Probability {
  threshold = least_equal_to(statistic)
  interleavings.share_reaching(seen => log_ratio(interleavings.sizes, seen) >= threshold)
}

fn approximate_probability(sizes: Counts, statistic: F64) -> Probability {
  effective_size = F64(sizes.before * sizes.after) / F64(sizes.total())
  Probability { value: chance_of_excursion(effective_size, statistic), method: :approximate }
}

// Treats the gap's excursions past the statistic as rare and independent, at the rate that Miller
// and Siegmund (1982) give. The span of log odds that they have to happen in, and the two added for
// its ends, were chosen against exact counts, so as to err on the large side. Ties only add to
// that.
fn chance_of_excursion(effective_size: F64, statistic: F64) -> F64 {
  // Below this, excursions aren't rare, and the formula stops growing as the statistic falls.
  if statistic <= 0.5 { return 1.0 }

  span = 2.0 * (4.0 * effective_size / statistic).log1p()
  excursions = (-statistic).exp() * (2.0 + (statistic / pi).sqrt() * span)
  -(-excursions).expm1()
}
