// Arithmetic on floats as they're written, so that 0.1 is a tenth and not the float nearest to it.

// The float nearest to this percentage of the value, or infinity if that's too large for one.
pub fn percent_of(percentage: F64, value: F64) -> F64 {
  require percentage.is_finite(), value.is_finite(), percentage >= 0.0, value >= 0.0

  claim not result.is_nan()

  (a, b) = (written(percentage), written(value))
  "{a.digits * b.digits}e{a.exponent + b.exponent - 2}".to_float() else F64.infinity()
}

// Whether a + b is exactly the total.
pub fn adds_up(a: F64, b: F64, total: F64) -> Bool {
  terms = [a, b, -total]
  if terms.any(term => not term.is_finite()) { return false }

  numbers = terms.filter(term => term != 0.0).map(written)
  least = numbers.map(number => number.exponent).min() else return true
  var sum: i128 = 0
  for number in numbers {
    // For the last digits to cancel, the other two terms must end in the same place. With at most
    // 17 digits each, they can't then cancel one that's this much larger.
    if number.exponent - least > 18 { return false }
    sum += number.digits * 10.pow(number.exponent - least)
  }

  sum == 0
}

// The digits, times 10 to the exponent.
data Written { digits: i128, exponent: Int }

fn written(value: F64) -> Written {
  (digits, exponent) = value.decimal_digits() else panic("the value is finite")
  Written { digits, exponent }
}
