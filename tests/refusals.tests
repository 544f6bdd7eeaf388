// Input that has no answer, and what each call says of it.

import twosample {
  BadTimeout, Budget, BudgetFault, Problem, Timeout, anderson_darling, check_release, compare,
  kolmogorov_smirnov, shift_curve,
}
import /stats/helpers { ramp }
import ./check_helpers { endless, hung, median_by_a_fifth, with_more_after }

test "input with no answer is refused" {
  expect compare([], [1.0], 0.05) fails :empty(:before)
  expect compare([1.0], [2.0, F64.nan()], 0.05) fails :not_finite(:after, 1)
  expect compare([1.0], [2.0], each(0.0, 1.0, -0.1, 5.0, F64.nan())) fails :bad_significance(_)
}

test "every call names the sample that it refuses" {
  cases: List<(List<F64>, List<F64>, Problem)> = [
    ([], [1.0], :empty(:before)),
    ([1.0], [], :empty(:after)),
    ([2.0, -F64.infinity()], [1.0], :not_finite(:before, 1)),
    ([1.0], [F64.nan(), 2.0], :not_finite(:after, 0)),
  ]

  for (before, after, problem) in cases {
    expect compare(before, after, 0.05) fails problem
    expect kolmogorov_smirnov(before, after) fails problem
    expect anderson_darling(before, after) fails problem
    expect shift_curve(before, after, 0.05) fails problem
  }
}

test "bad samples and levels are refused as in the other calls" {
  budgets = [Budget { percentile: 50.0 }]
  expect check_release([], [1.0], 0.05, budgets) fails :empty(:before)
  expect check_release([1.0], [2.0, F64.nan()], 0.05, budgets) fails :not_finite(:after, 1)
  expect check_release([1.0], [2.0], each(0.0, 1.0, F64.nan()), budgets) fails :bad_significance(_)
}

test "of several faults in a release check, the first is named" {
  expect check_release([], [F64.nan()], 1.0, []) fails :bad_significance(_)
  expect check_release([], [F64.nan()], 0.05, []) fails :empty(:before)
  expect check_release([1.0], [F64.nan()], 0.05, []) fails :not_finite(:after, 0)
  expect check_release([1.0], [2.0], 0.05, []) fails :no_budgets
}

test "a percentage is refused if either sample has a negative value" {
  budgets = [Budget { percentile: 50.0, amount: 1.0 }, Budget { percentile: 90.0, percentage: 5.0 }]
  expect check_release([-1.0, 2.0, 3.0], ramp(3, 1.0), 0.05, budgets) fails :bad_budget(
    1,
    :negative_value(:before),
  )
  expect check_release(ramp(3, 1.0), [2.0, -1.0, 3.0], 0.05, budgets) fails :bad_budget(
    1,
    :negative_value(:after),
  )
  expect check_release([-1.0, 2.0, 3.0], ramp(3, 1.0), 0.05, budgets[..1]).verdict == :undecided
  expect check_release([-0.0], [0.0], 0.05, budgets).verdict == :undecided
}

fn refusal_of(budgets: [Budget]) -> Text {
  _ = check_release(ramp(3, 1.0), ramp(3, 1.0), 0.05, budgets) catch problem { return "{problem}" }
  "no refusal"
}

test "a refusal says which budget, and why" {
  fine = Budget { percentile: 50.0 }
  cases: List<(Budget, Text)> = [
    (Budget { percentile: 101.0 }, "percentile 101 isn't from 0 to 100"),
    (Budget { percentile: F64.nan() }, "percentile NaN isn't from 0 to 100"),
    (Budget { ..fine, amount: -1.0 }, "amount -1 is negative or isn't finite"),
    (Budget { ..fine, amount: F64.infinity() }, "amount Infinity is negative or isn't finite"),
    (Budget { ..fine, percentage: -1.0 }, "percentage -1 is negative or isn't finite"),
    (Budget { ..fine, percentage: F64.nan() }, "percentage NaN is negative or isn't finite"),
    (Budget { ..fine, direction: :fall, percentage: 101.0 }, "fall of 101% is more than 100%"),
  ]

  for (budget, why) in cases {
    expect refusal_of([budget]) == "the budget at index 0 is refused, since its {why}"
    expect refusal_of([fine, budget, budget]) == "the budget at index 1 is refused, since its {why}"
  }

  expect refusal_of([]) == "there are no budgets"
  expect refusal_of([Budget { ..fine, percentage: 101.0 }]) == "no refusal"
  expect refusal_of([Budget { ..fine, direction: :fall, percentage: 100.0 }]) == "no refusal"
}

test "of several faults in one budget, the first is named" {
  cases: List<(Budget, BudgetFault)> = [
    (Budget { percentile: 101.0, amount: -1.0, percentage: -1.0 }, :bad_percentile(101.0)),
    (Budget { percentile: 50.0, amount: -1.0, percentage: -1.0 }, :bad_amount(-1.0)),
    (Budget { percentile: 50.0, direction: :fall, percentage: 101.0 }, :fall_over_100(101.0)),
    (Budget { percentile: 50.0, direction: :fall, percentage: 100.0 }, :negative_value(:before)),
  ]

  for (budget, fault) in cases {
    problem = Problem.bad_budget(0, fault)
    expect check_release([-1.0], [-2.0], 0.05, [budget]) fails problem
  }
}

test "infinity needs a timeout, which must be finite and above zero" {
  expect with_more_after(hung(500), none) fails :not_finite(:after, 1000)
  expect Timeout(each(0.0, -1.0, F64.nan(), endless)) fails BadTimeout { .. }
}

test "a timeout lifts no other refusal" {
  timeout = Timeout(2000.0)
  bad = each(F64.nan(), -endless)
  expect with_more_after(hung(499) + [bad], timeout) fails :not_finite(:after, 1499)

  budgets = median_by_a_fifth
  expect check_release([endless, bad], [1.0], 0.05, budgets, timeout) fails :not_finite(:before, 1)
  expect check_release([1.0], [], 0.05, budgets, timeout) fails :empty(:after)
  expect check_release([1.0], [1.0], 1.0, budgets, timeout) fails :bad_significance(_)
  expect check_release([1.0], [1.0], 0.05, [], timeout) fails :no_budgets
  expect check_release([-1.0], [endless], 0.05, budgets, timeout) fails :bad_budget(0, _)
}

// This is a caller from before there were timeouts. It stops compiling if the call can fail in any
// other way.
fn exit_code(budgets: [Budget]) -> Int {
  _ = check_release([1.0], [1.0], 0.05, budgets) catch problem {
    return match problem {
      :empty(_) | :not_finite(_, _) | :bad_significance(_) | :bad_percentile(_) => 1
      :no_budgets | :bad_budget(_, _) => 2
    }
  }

  0
}

expect exit_code([]) == 2 and exit_code(median_by_a_fifth) == 0
