// Says whether two samples differ, and which percentiles moved.

pub module

import ./stats/anderson_darling as ad
import ./stats/curves { Curves }
import ./stats/fraction
import ./stats/kolmogorov_smirnov as ks
import ./stats/sample { Sample, is_usable }
import ./stats/shift
import ./stats/probability

pub type Method = probability.Method

pub type Probability = probability.Probability

pub type AndersonDarling = ad.AndersonDarling
pub type Fraction = fraction.Fraction
pub type KolmogorovSmirnov = ks.KolmogorovSmirnov
pub type Problem = sample.Problem
pub type Movement = shift.Movement
pub type Shift = shift.Shift
pub type ShiftCurve = shift.ShiftCurve
pub type Side = sample.Side

// Runs the two-sided Kolmogorov-Smirnov test alone.
pub fn kolmogorov_smirnov(before: [F64], after: [F64]) -> KolmogorovSmirnov fails Problem {
  claim succeeds == (is_usable(before) and is_usable(after))

  ks.run(Curves(Sample(before, :before), Sample(after, :after)))
}

// Runs the Anderson-Darling test alone.
pub fn anderson_darling(before: [F64], after: [F64]) -> AndersonDarling fails Problem {
  claim succeeds == (is_usable(before) and is_usable(after))

  ad.run(Curves(Sample(before, :before), Sample(after, :after)))
}

// Works out the shift curve alone, whose band then has the whole significance level to itself.
pub fn shift_curve(before: [F64], after: [F64], significance: F64) -> ShiftCurve fails Problem {
  claim succeeds == (is_usable(before) and is_usable(after) and 0.0 < significance < 1.0)

  check_significance(significance)
  shift.curve_between(Sample(before, :before), Sample(after, :after), significance)
}

fn check_significance(significance: F64) fails Problem {
  if not (0.0 < significance < 1.0) { fail :bad_significance(significance) }
}
