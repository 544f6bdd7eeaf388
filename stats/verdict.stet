// Turns the three tests into one verdict. Trusting each at the whole significance level would raise
// about twice as many false alarms as the caller allowed.

// `no_difference_found` isn't evidence that there's none, since the samples may just be too small.
pub type Verdict = different | no_difference_found

// Simes' rule. It takes one test at a third of the level, two at two thirds, or all three at the
// whole level. It's meant for tests that tend to agree, as these do.
pub fn combined_probability(a: F64, b: F64, c: F64) -> F64 {
  least = min(min(a, b), c)
  middle = max(min(a, b), min(max(a, b), c))
  greatest = max(max(a, b), c)
  min(min(3.0 * least, 1.5 * middle), greatest)
}

pub fn decide(probability: F64, significance: F64) -> Verdict {
  if probability <= significance { :different } else { :no_difference_found }
}

// The level at which one test settles the verdict by itself. The band is drawn at this level, so
// that a percentile can't move unless the verdict agrees.
pub fn deciding_level(significance: F64) -> F64 {
  third = significance / 3.0
  if 3.0 * third > significance { third.nextafter(0.0) } else { third }
}
