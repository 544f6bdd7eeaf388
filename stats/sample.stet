// Checks a caller's measurements, and sorts them.

import ./problem { Problem, Side }

pub type Sample { pub readonly values: List<F64> }
  claim is_usable(@values) and is_ascending(@values)

pub fn Sample.new(values: [F64], side: Side) -> Sample fails Problem {
  claim succeeds == is_usable(values)
  claim if fails problem { problem.is_in_sample(values, side) }
  claim if succeeds { result.values.size == values.size }
  claim if succeeds {
    every x: F64 { count_up_to(result.values, x) == count_up_to(values, x) }
  }

  claim if succeeds { result.has_percentiles_of(values) }

  if values.is_empty() { fail :empty(side) }

  // A NaN has no place in the order, and no shift can be measured between two infinities.
  if values.find_where(value => not value.is_finite()) is some(index) {
    fail :not_finite(side, index)
  }

  Sample { values: values.sorted() }
}

pub spec fn is_usable(values: [F64]) -> Bool {
  values.size > 0 and every value in values { value.is_finite() }
}

// The height of a sample's cumulative curve at x, times the sample's size.
pub spec fn count_up_to(values: [F64], x: F64) -> Int { values.count(value => value <= x) }

// x is the least of the values that has this percentage of them at or below it.
pub spec fn is_percentile(x: F64, values: [F64], percentile: F64) -> Bool {
  (any value in values { value == x })
    and reaches(count_up_to(values, x), values.size, percentile)
    and every value in values {
      if value < x {
        not reaches(count_up_to(values, value), values.size, percentile)
      }
    }
}

pub spec fn Sample.has_percentiles_of(self, values: [F64]) -> Bool {
  every x: F64 {
    every percentile: F64 {
      if is_percentile(x, @values, percentile) { is_percentile(x, values, percentile) }
    }
  }
}

// The percentage is rounded to a float, so that 999 in 1,000 reaches the float nearest to 99.9.
pub spec fn reaches(count: Int, size: Int, percentile: F64) -> Bool {
  count == size or 100.0 * F64(count) / F64(size) >= percentile
}

pub spec fn is_ascending(values: [F64]) -> Bool {
  every j in 0..values.size {
    every i in 0..j { values[i] <= values[j] }
  }
}

// The values that are no greater than x come first.
pub proof fn count_splits(values: [F64], x: F64) {
  require is_ascending(values)

  claim every i, value in values { (value <= x) == (i < count_up_to(values, x)) }

  if values.size > 0 {
    rest = values[..values.size - 1]
    count_splits(rest, x)
  }
}
