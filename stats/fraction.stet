// An exact fraction, in lowest terms.
pub type Fraction { pub readonly numerator: Int, pub readonly denominator: Int }
  claim @numerator >= 0 and @denominator > 0
  claim every factor in 2..=@denominator { @numerator % factor != 0 or @denominator % factor != 0 }

pub fn Fraction.new(numerator: Int, denominator: Int) -> Fraction {
  require numerator >= 0, denominator > 0

  claim result.numerator * denominator == numerator * result.denominator

  divisor = numerator.gcd(denominator)
  prove every factor in 2..=denominator / divisor {
    (numerator / divisor) % factor != 0 or (denominator / divisor) % factor != 0
  } by {
    // A common factor would make `divisor * factor` a common divisor beyond the greatest.
    factors_multiply(numerator, divisor, factor)
    factors_multiply(denominator, divisor, factor)
  }

  Fraction { numerator: numerator / divisor, denominator: denominator / divisor }
}

pub fn Fraction.to_float(self) -> F64 { F64(@numerator) / F64(@denominator) }

pub Fraction is Shown {
  fn text(self) -> Text { "{@numerator}/{@denominator}" }
}

proof fn factors_multiply(number: Int, first: Int, second: Int) {
  require number >= 0, first > 0, second > 0, number % first == 0

  claim if (number / first) % second == 0 { number % (first * second) == 0 }
}
