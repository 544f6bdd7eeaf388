// Says whether two samples differ, and which percentiles moved.

pub module

import ./stats/anderson_darling as ad
import ./stats/curves { Curves }
import ./stats/fraction
import ./stats/kolmogorov_smirnov as ks
import ./stats/sample { Sample, is_usable }
import ./stats/probability

pub type Method = probability.Method

pub type Probability = probability.Probability

pub type AndersonDarling = ad.AndersonDarling
pub type Fraction = fraction.Fraction
pub type KolmogorovSmirnov = ks.KolmogorovSmirnov
pub type Problem = sample.Problem
pub type Side = sample.Side

// Runs the two-sided Kolmogorov-Smirnov test alone.
pub fn kolmogorov_smirnov(before: [F64], after: [F64]) -> KolmogorovSmirnov fails Problem {
  claim succeeds == (is_usable(before) and is_usable(after))

  ks.run(Curves(Sample(before, :before), Sample(after, :after)))
}

// Runs the Anderson-Darling test alone.
pub fn anderson_darling(before: [F64], after: [F64]) -> AndersonDarling fails Problem {
  claim succeeds == (is_usable(before) and is_usable(after))

  ad.run(Curves(Sample(before, :before), Sample(after, :after)))
}
