// Why a call is refused, and the words that say so.

pub type Side = before | after

// Why the input has no answer.
pub type Problem =
  | empty(Side)
  | not_finite(Side, Int)
  | bad_significance(F64)
  | bad_percentile(F64)
  | no_budgets
  // The budget's index, and what's wrong with it.
  | bad_budget(Int, BudgetFault)

pub type BudgetFault =
  | bad_percentile(F64)
  | bad_amount(F64)
  | bad_percentage(F64)
  | fall_over_100(F64)
  // The budget has a percentage, and this sample has a negative value.
  | negative_value(Side)

pub Problem is Shown {
  fn text(self) -> Text {
    match self {
      :empty(side) => "the {side.name} sample is empty"
      :not_finite(side, index) => "the {side.name} sample's value at index {index} isn't finite"
      :bad_significance(level) => "the significance level {level} isn't strictly between 0 and 1"
      :bad_percentile(percentile) => "the percentile {percentile} isn't from 0 to 100"
      :no_budgets => "there are no budgets"
      :bad_budget(index, fault) => "the budget at index {index} is refused, since {fault}"
    }
  }
}

pub BudgetFault is Shown {
  fn text(self) -> Text {
    match self {
      :bad_percentile(percentile) => "its percentile {percentile} isn't from 0 to 100"
      :bad_amount(amount) => "its amount {amount} is negative or isn't finite"
      :bad_percentage(percentage) => "its percentage {percentage} is negative or isn't finite"
      :fall_over_100(percentage) => "its fall of {percentage}% is more than 100%"
      :negative_value(side) => "it has a percentage and the {side.name} sample has a negative value"
    }
  }
}

// The problem names this sample, and what it says of it is true.
pub spec fn Problem.is_in_sample(self, values: [F64], side: Side) -> Bool {
  match self {
    :empty(named) => named == side and values.size == 0
    :not_finite(named, index) =>
      named == side and 0 <= index < values.size and not values[index].is_finite()
    :bad_significance(_) | :bad_percentile(_) | :no_budgets | :bad_budget(_, _) => false
  }
}

pub spec fn Problem.is_in_samples(self, before: [F64], after: [F64]) -> Bool {
  @is_in_sample(before, :before) or @is_in_sample(after, :after)
}

pub spec fn Problem.is_in_significance(self, significance: F64) -> Bool {
  self is :bad_significance(level) and identical(level, significance) and not (0.0 < level < 1.0)
}
