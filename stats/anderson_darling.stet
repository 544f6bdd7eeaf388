// The Anderson-Darling test, which adds up the squared gaps between the curves, and gives those in
// the tails more weight.

part proofs/anderson_darling

import math
import ./bundles
import ./curves { Counts, Curves, lead }
import ./fitted_bridge { least_trusted, share_by_bridge }
import ./halves
import ./interleavings { Interleavings, a_swap_keeps_the_interleavings }
import ./probability { Chance, Probability }
import ./spans { spans_of }

// Statistics that differ by less than this share are taken to be equal but for rounding.
const rounding_allowance = 1e-12

// The same for a sum of spans. Many deals can have just the observed statistic, and a span of
// millions of terms rounds by more than `rounding_allowance`.
const span_rounding_allowance = 1e-10

pub data AndersonDarling {
  // A², as in equation 6 of Scholz and Stephens (1987). It's about 1 on average if nothing changed.
  statistic: F64,
  probability: Probability,
}

pub fn run(curves: Curves) -> AndersonDarling {
  statistic = statistic_of(curves)
  AndersonDarling { statistic, probability: probability_of(Interleavings(curves), statistic) }
}

fn statistic_of(curves: Curves) -> F64 { math.sum(terms_of(curves)) }

fn terms_of(curves: Curves) -> List<F64> {
  List.filled_by(curves.steps.size, i => {
    dealt = if i == 0 { 0 } else { curves.steps[i - 1].total() }
    term(curves.sizes, curves.steps[i], curves.steps[i].total() - dealt)
  })
}

// What a run of tied values adds to the statistic, if it ends with these counts.
pub fn term(sizes: Counts, seen: Counts, tied: Int) -> F64 {
  unseen = sizes.total() - seen.total()
  if unseen == 0 { return 0.0 }

  scale = F64(sizes.before * sizes.after) * F64(seen.total() * unseen)
  F64(tied) * F64(lead(sizes, seen).abs()).powi(2) / scale
}

fn probability_of(interleavings: Interleavings, statistic: F64) -> Probability {
  exact_probability(interleavings, statistic) else approximate_probability(interleavings, statistic)
}

// The least statistic that counts as being as extreme as this one.
pub fn least_equal_to(statistic: F64) -> F64 { statistic * (1.0 - rounding_allowance) }

fn exact_probability(interleavings: Interleavings, statistic: F64) -> Probability? {
  threshold = least_equal_to(statistic)
  sizes = interleavings.sizes
  halves.share_adding_up_to(interleavings, threshold, (seen, tied) => term(sizes, seen, tied))
}

// The two ways to approximate a probability, where there are too many deals to count.
type Approximation = bundles | bridge

// One value beyond a tie can add the tie's size, over the smaller sample's, to the statistic. A
// Brownian bridge has no such jumps, so beside a large tie it can be wrong by any factor.
fn approximation_for(interleavings: Interleavings) -> Approximation {
  large_tie = max(4, interleavings.sizes.before.ceil_div(100))
  if interleavings.longest_run(enough: large_tie).tied >= large_tie { :bundles } else { :bridge }
}

fn approximate_probability(interleavings: Interleavings, statistic: F64) -> Probability {
  value = match approximation_for(interleavings) {
    :bundles => share_by_bundles(interleavings, statistic)
    :bridge => share_by_bridge(interleavings, statistic)
  }

  Probability { value, method: :approximate }
}

// The value that a verdict may go by, for a probability that `run` gave for this pool.
pub fn trusted_value(interleavings: Interleavings, probability: Probability) -> Chance {
  claim result >= probability.value
  claim if probability.method == :exact or approximation_for(interleavings) == :bundles {
    result == probability.value
  }

  if probability.method == :exact { return probability.value }
  match approximation_for(interleavings) {
    // This one errs on the large side.
    :bundles => probability.value
    :bridge => max(probability.value, least_trusted(interleavings))
  }
}

fn share_by_bundles(interleavings: Interleavings, statistic: F64) -> Chance {
  threshold = statistic * (1.0 - span_rounding_allowance)
  sizes = interleavings.sizes
  spans = spans_of(interleavings)
  bundles.share_adding_up_to(spans.map(span => span.run), sizes, threshold, (index, start, end) => {
    spans[index].mean_sum(sizes, start, end)
  })
}
