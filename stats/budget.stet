// A limit on how far one percentile may go: which ones can be used, and how far a move exceeds one.

import ./problem { BudgetFault }
import ./sample { Sample }
import ./written { adds_up, percent_of }

pub type Direction = rise | fall

// The percentile may go in this direction by the amount, or by the percentage of its value before,
// whichever is larger.
pub data Budget {
  percentile: F64,
  direction: Direction = :rise,
  amount: F64 = 0.0,
  percentage: F64 = 0.0,
}

pub spec fn Budget.is_valid(self) -> Bool {
  0.0 <= @percentile <= 100.0
    and @amount.is_finite()
    and @amount >= 0.0
    and @percentage.is_finite()
    and @percentage >= 0.0
    and (@direction == :rise or @percentage <= 100.0)
}

// A percentage means nothing for values that can be negative.
pub spec fn Budget.suits(self, values: [F64]) -> Bool {
  @percentage == 0.0 or every value in values { value >= 0.0 }
}

pub spec fn Budget.is_usable_on(self, before: [F64], after: [F64]) -> Bool {
  @is_valid() and @suits(before) and @suits(after)
}

// The first thing that keeps the budget from being used on these samples.
pub fn fault_of(budget: Budget, before: Sample, after: Sample) -> BudgetFault? {
  claim (result is none) == budget.is_usable_on(before.values, after.values)

  Budget { percentile, direction, amount, percentage } = budget
  if not (0.0 <= percentile <= 100.0) { return :bad_percentile(percentile) }
  if not amount.is_finite() or amount < 0.0 { return :bad_amount(amount) }
  if not percentage.is_finite() or percentage < 0.0 { return :bad_percentage(percentage) }
  if direction == :fall and percentage > 100.0 { return :fall_over_100(percentage) }
  if percentage > 0.0 and before.values[0] < 0.0 { return :negative_value(:before) }
  if percentage > 0.0 and after.values[0] < 0.0 { return :negative_value(:after) }
  none
}

pub fn Budget.allowance(self, before: F64) -> F64 {
  if @percentage == 0.0 or before <= 0.0 { return @amount }
  max(@amount, percent_of(@percentage, before))
}

// Puts the two in the order in which the limited direction is upward.
pub fn Direction.upward<T: Plain>(self, before: T, after: T) -> (T, T) {
  match self {
    :rise => (before, after)
    :fall => (after, before)
  }
}

// How far the percentile went in the limited direction, less the allowance. Either value may be
// infinite, to stand for one that nothing bounds.
//
// A range is found from the ends of the places where the percentiles could be, which relies on this
// going only one way as either value grows. That's why a fall's percentage can't be over 100.
pub fn Budget.excess(self, before: F64, after: F64) -> F64 {
  // However high it started, a fall of 100% may end at zero.
  if before == F64.infinity() and @direction == :fall and @percentage == 100.0 { return -after }

  (lower, higher) = @direction.upward(before, after)
  went = higher - lower
  if not went.is_finite() { return went }

  allowance = @allowance(before)
  if adds_up(lower, allowance, higher) { 0.0 } else { went - allowance }
}
