// As much of complex arithmetic as inverting a Laplace transform takes.

pub data Complex { re: F64, im: F64 = 0.0 }

pub const one = Complex { re: 1.0 }

pub fn Complex.plus(self, other: Complex) -> Complex {
  Complex { re: @re + other.re, im: @im + other.im }
}

pub fn Complex.scaled(self, factor: F64) -> Complex {
  Complex { re: @re * factor, im: @im * factor }
}

pub fn Complex.times(self, other: Complex) -> Complex {
  Complex { re: @re * other.re - @im * other.im, im: @re * other.im + @im * other.re }
}

pub fn Complex.over(self, other: Complex) -> Complex {
  norm = other.re * other.re + other.im * other.im
  @times(Complex { re: other.re / norm, im: -other.im / norm })
}

pub fn Complex.exp(self) -> Complex { Complex { re: @im.cos(), im: @im.sin() }.scaled(@re.exp()) }

// The principal root.
pub fn Complex.sqrt(self) -> Complex {
  angle = @im.atan2(@re) / 2.0
  Complex { re: angle.cos(), im: angle.sin() }.scaled(@re.hypot(@im).sqrt())
}
