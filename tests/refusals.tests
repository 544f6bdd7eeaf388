// Input that has no answer, and what each call says of it.

import twosample { Problem, anderson_darling, compare, kolmogorov_smirnov, shift_curve }

test "input with no answer is refused" {
  expect compare([], [1.0], 0.05) fails :empty(:before)
  expect compare([1.0], [2.0, F64.nan()], 0.05) fails :not_finite(:after, 1)
  expect compare([1.0], [2.0], each(0.0, 1.0, -0.1, 5.0, F64.nan())) fails :bad_significance(_)
}

test "every call names the sample that it refuses" {
  cases: List<(List<F64>, List<F64>, Problem)> = [
    ([], [1.0], :empty(:before)),
    ([1.0], [], :empty(:after)),
    ([2.0, -F64.infinity()], [1.0], :not_finite(:before, 1)),
    ([1.0], [F64.nan(), 2.0], :not_finite(:after, 0)),
  ]

  for (before, after, problem) in cases {
    expect compare(before, after, 0.05) fails problem
    expect kolmogorov_smirnov(before, after) fails problem
    expect anderson_darling(before, after) fails problem
    expect shift_curve(before, after, 0.05) fails problem
  }
}
