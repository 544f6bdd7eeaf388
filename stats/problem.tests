expect "{Problem.empty(:before)}" == "the before sample is empty"
expect "{Problem.not_finite(:after, 4)}" == "the after sample's value at index 4 isn't finite"

expect "{Problem.bad_significance(5.0)}"
  == "the significance level 5 isn't strictly between 0 and 1"

expect "{Problem.bad_percentile(101.0)}" == "the percentile 101 isn't from 0 to 100"

expect "{BudgetFault.negative_value(:after)}"
  == "it has a percentage and the after sample has a negative value"
