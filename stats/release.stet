// Holds two samples to a list of budgets, which share one significance level.

part report

import ./assessment { Assessment, assess }
import ./budget { Budget, fault_of }
import ./capped { CappedSample, CappedSamples }
import ./problem { Problem }
import ./timeout { TimedOut }

pub type ReleaseVerdict = fail | pass | undecided

pub type ReleaseCheck {
  pub readonly verdict: ReleaseVerdict,
  pub readonly significance: F64,
  // This is none unless the check was given a timeout.
  pub readonly timed_out: TimedOut?,
  // One for each budget, in the caller's order.
  pub readonly assessments: List<Assessment>,
}
  claim @assessments.size > 0
  claim (@verdict == :fail) == any found in @assessments { found.outcome == :over }
  claim (@verdict == :pass) == every found in @assessments { found.outcome == :within }

// There's an assessment for each budget in turn, at that percentile of these lists.
pub spec fn ReleaseCheck.answers(self, budgets: [Budget], before: [F64], after: [F64]) -> Bool {
  @assessments.size == budgets.size and every i, found in @assessments {
    identical(found.budget, budgets[i]) and found.is_between(before, after)
  }
}

pub spec fn are_usable(budgets: [Budget], before: [F64], after: [F64]) -> Bool {
  budgets.size > 0 and every budget in budgets { budget.is_usable_on(before, after) }
}

// The problem is that there are no budgets, or else it names one that's really at fault.
pub spec fn is_in_budgets(
  problem: Problem,
  budgets: [Budget],
  before: [F64],
  after: [F64],
) -> Bool {
  (problem is :no_budgets and budgets.size == 0)
    or (problem is :bad_budget(index, _)
      and 0 <= index < budgets.size
      and not budgets[index].is_usable_on(before, after))
}

pub fn run(samples: CappedSamples, significance: F64, budgets: [Budget]) -> ReleaseCheck
    fails Problem {
  spec before = samples.before.sample.values
  spec after = samples.after.sample.values

  claim succeeds == are_usable(budgets, before, after)
  claim if fails problem { is_in_budgets(problem, budgets, before, after) }
  claim if succeeds { result.answers(budgets, before, after) }
  claim if succeeds { identical(result.timed_out, samples.timed_out) }
  claim if succeeds {
    identical(result.assessments, assess_all(budgets, samples.before, samples.after, significance))
  }

  if budgets.is_empty() { fail :no_budgets }
  for index, budget in budgets {
    if fault_of(budget, samples.before.sample, samples.after.sample) is some(fault) {
      fail :bad_budget(index, fault)
    }
  }

  assessments = assess_all(budgets, samples.before, samples.after, significance)
  ReleaseCheck {
    verdict: verdict_of(assessments),
    significance,
    timed_out: samples.timed_out,
    assessments,
  }
}

fn assess_all(
  budgets: [Budget],
  before: CappedSample,
  after: CappedSample,
  significance: F64,
) -> List<Assessment> {
  proved require every budget in budgets { budget.is_valid() }

  // Budgets at one percentile go by the same likely ranks. If those hold the true percentiles, none
  // of their ranges misses, so they need only one share of the level between them.
  log_level = significance.ln() - F64(count_percentiles(budgets)).ln()
  budgets.map(budget => assess(budget, before, after, log_level))
}

fn count_percentiles(budgets: [Budget]) -> Int {
  var percentiles = budgets.map(budget => budget.percentile).sorted()
  percentiles.dedup()
  percentiles.size
}

fn verdict_of(assessments: [Assessment]) -> ReleaseVerdict {
  if assessments.any(found => found.outcome == :over) { return :fail }
  if assessments.all(found => found.outcome == :within) { :pass } else { :undecided }
}
