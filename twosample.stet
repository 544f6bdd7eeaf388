// Says whether two samples differ, and which percentiles moved. Start with `compare`, or to hold a
// release to limits on a few percentiles, with `check_release`.
//
// The samples may be in any order, have different sizes and hold ties. Their values are taken to be
// independent measurements, and the significance level holds only if they are. Requests in a row
// seldom are, so give one figure from each of many separate runs.

pub module

import ./stats/anderson_darling as ad
import ./stats/assessment
import ./stats/budget
import ./stats/capped { CappedSamples }
import ./stats/curves { Curves }
import ./stats/fraction
import ./stats/interleavings { Interleavings }
import ./stats/kolmogorov_smirnov as ks
import ./stats/probability as probabilities
import ./stats/problem as problems
import ./stats/release
import ./stats/sample { Sample, is_usable }
import ./stats/shift
import ./stats/timeout as timeouts { as_counted }
import ./stats/verdict { combined_probability, decide, deciding_level }
import ./stats/weighted_gap

pub type AndersonDarling = ad.AndersonDarling
pub type Assessment = assessment.Assessment
pub type BadTimeout = timeouts.BadTimeout
pub type Budget = budget.Budget
pub type BudgetFault = problems.BudgetFault
pub type Chance = probabilities.Chance
pub type Direction = budget.Direction
pub type Fraction = fraction.Fraction
pub type KolmogorovSmirnov = ks.KolmogorovSmirnov
pub type Method = probabilities.Method
pub type Movement = shift.Movement
pub type Outcome = assessment.Outcome
pub type Probability = probabilities.Probability
pub type Problem = problems.Problem
pub type ReleaseCheck = release.ReleaseCheck
pub type ReleaseVerdict = release.ReleaseVerdict
pub type Shift = shift.Shift
pub type ShiftCurve = shift.ShiftCurve
pub type Side = problems.Side
pub type TimedOut = timeouts.TimedOut
pub type Timeout = timeouts.Timeout
pub type Verdict = verdict.Verdict
pub type WeightedGap = weighted_gap.WeightedGap

pub data Comparison {
  verdict: Verdict,
  // The three tests' probabilities, combined so as to allow for there being three.
  probability: Chance,
  kolmogorov_smirnov: KolmogorovSmirnov,
  anderson_darling: AndersonDarling,
  weighted_gap: WeightedGap,
  shift_curve: ShiftCurve,
}

// Compares two samples. `significance`, such as 0.05, is the chance of a false alarm that you
// accept, for the verdict and all the percentiles together. It holds only for independent values.
pub fn compare(before: [F64], after: [F64], significance: F64) -> Comparison fails Problem {
  claim succeeds == (is_usable(before) and is_usable(after) and 0.0 < significance < 1.0)
  claim if fails problem {
    problem.is_in_samples(before, after) or problem.is_in_significance(significance)
  }

  claim if succeeds { result.shift_curve.is_between(before, after) }
  claim if succeeds {
    (result.verdict == :different) == (result.probability <= significance)
  }

  check_significance(significance)
  sorted_before = Sample(before, :before)
  sorted_after = Sample(after, :after)
  both = Curves(sorted_before, sorted_after)

  largest = ks.run(both)
  summed = ad.run(both)
  weighted = weighted_gap.run(both)
  probability = combined_probability(
    Interleavings(both),
    largest.probability,
    summed.probability,
    weighted.probability,
  )

  decided = decide(probability, significance)
  var curve = shift.curve_between(sorted_before, sorted_after, deciding_level(significance))

  // At that level the band already agrees with the verdict, unless rounding comes between them.
  if decided == :no_difference_found { shift.hold_zero(edit curve) }

  Comparison {
    verdict: decided,
    probability,
    kolmogorov_smirnov: largest,
    anderson_darling: summed,
    weighted_gap: weighted,
    shift_curve: curve,
  }
}

// Runs the two-sided Kolmogorov-Smirnov test alone.
pub fn kolmogorov_smirnov(before: [F64], after: [F64]) -> KolmogorovSmirnov fails Problem {
  claim succeeds == (is_usable(before) and is_usable(after))
  claim if fails problem { problem.is_in_samples(before, after) }

  ks.run(Curves(Sample(before, :before), Sample(after, :after)))
}

// Runs the Anderson-Darling test alone.
pub fn anderson_darling(before: [F64], after: [F64]) -> AndersonDarling fails Problem {
  claim succeeds == (is_usable(before) and is_usable(after))
  claim if fails problem { problem.is_in_samples(before, after) }

  ad.run(Curves(Sample(before, :before), Sample(after, :after)))
}

// Works out the shift curve alone, whose band then has the whole significance level to itself.
pub fn shift_curve(before: [F64], after: [F64], significance: F64) -> ShiftCurve fails Problem {
  claim succeeds == (is_usable(before) and is_usable(after) and 0.0 < significance < 1.0)
  claim if fails problem {
    problem.is_in_samples(before, after) or problem.is_in_significance(significance)
  }

  claim if succeeds { result.is_between(before, after) }

  check_significance(significance)
  shift.curve_between(Sample(before, :before), Sample(after, :after), significance)
}

// Says whether each budget was kept. `significance` is the chance that you accept of any range
// missing its true excess, and so of a wrong pass or a wrong fail. It holds only for independent
// values. With a `timeout`, such as `Timeout(2000.0)`, a value at or above it is a request that
// timed out, even if it's infinite.
pub fn check_release(
  before: [F64],
  after: [F64],
  significance: F64,
  budgets: [Budget],
  timeout: Timeout? = none,
) -> ReleaseCheck fails Problem {
  spec counted_before = as_counted(before, timeout)
  spec counted_after = as_counted(after, timeout)

  claim succeeds
    == (is_usable(counted_before)
      and is_usable(counted_after)
      and 0.0 < significance < 1.0
      and release.are_usable(budgets, counted_before, counted_after))
  claim if fails problem {
    problem.is_in_samples(counted_before, counted_after)
      or problem.is_in_significance(significance)
      or release.is_in_budgets(problem, budgets, counted_before, counted_after)
  }

  claim if succeeds { result.answers(budgets, counted_before, counted_after) }
  claim if succeeds { (result.timed_out is none) == (timeout is none) }
  claim if succeeds and timeout is some(given) and result.timed_out is some(counts) {
    counts.timeout == given
      and counts.before == before.count(value => value >= given.limit)
      and counts.after == after.count(value => value >= given.limit)
  }

  check_significance(significance)
  samples = CappedSamples(before, after, timeout)
  check = release.run(samples, significance, budgets)
  prove every found in check.assessments {
    found.is_between(samples.before.sample.values, samples.after.sample.values)
  }

  check
}

fn check_significance(significance: F64) fails Problem {
  if not (0.0 < significance < 1.0) { fail :bad_significance(significance) }
}
