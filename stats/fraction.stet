// An exact fraction, in lowest terms.
pub type Fraction { pub readonly numerator: Int, pub readonly denominator: Int }
  claim @numerator >= 0 and @denominator > 0

pub fn Fraction.new(numerator: Int, denominator: Int) -> Fraction {
  require numerator >= 0, denominator > 0

  claim result.numerator * denominator == numerator * result.denominator

  divisor = numerator.gcd(denominator)
  Fraction { numerator: numerator / divisor, denominator: denominator / divisor }
}

pub fn Fraction.to_float(self) -> F64 { F64(@numerator) / F64(@denominator) }

pub Fraction is Shown {
  fn text(self) -> Text { "{@numerator}/{@denominator}" }
}
