// Turns the three tests into one verdict. Trusting each at the whole significance level would raise
// about twice as many false alarms as the caller allowed.

import ./anderson_darling as ad
import ./interleavings { Interleavings }
import ./joint
import ./probability { Chance, Probability }

// `no_difference_found` isn't evidence that there's none, since the samples may just be too small.
pub type Verdict = different | no_difference_found

// The chance that the least of the three probabilities would be this small, if nothing changed
// (Westfall and Young, 1993). Where that can't be counted, it's at most three times the least
// (Bonferroni). Simes' rule would give less, but raises too many false alarms with some ties.
pub fn combined_probability(
  interleavings: Interleavings,
  largest: Probability,
  summed: Probability,
  weighted: Probability,
) -> Chance {
  claim result <= 3.0 * largest.value and result <= 3.0 * weighted.value
  claim result <= 3.0 * ad.trusted_value(interleavings, summed)
  claim every level: F64 {
    if 0.0 < level < 1.0 and result <= level {
      largest.value <= level or summed.value <= level or weighted.value <= level
    }
  }

  trusted = ad.trusted_value(interleavings, summed)
  least = min(min(largest.value, trusted), weighted.value)
  bound = min(3.0 * least, 1.0)
  proof {
    tripling_keeps_order(least, largest.value)
    tripling_keeps_order(least, trusted)
    tripling_keeps_order(least, weighted.value)
  }

  prove if bound < 1.0 { least <= bound or least <= 0.0 }
  if [largest, summed, weighted].any(each => each.method == :approximate) { return bound }

  counted = joint.share_significant(interleavings, least) else return bound

  // Only rounding could take it outside these.
  min(max(counted, least), bound)
}

proof fn tripling_keeps_order(a: Chance, b: Chance) {
  claim if a <= b { 3.0 * a <= 3.0 * b }
}

pub fn decide(probability: F64, significance: F64) -> Verdict {
  if probability <= significance { :different } else { :no_difference_found }
}

// The level at which one test settles the verdict by itself. The band is drawn at this level, so
// that a percentile can't move unless the verdict agrees.
pub fn deciding_level(significance: F64) -> F64 {
  third = significance / 3.0
  if 3.0 * third > significance { third.nextafter(0.0) } else { third }
}
