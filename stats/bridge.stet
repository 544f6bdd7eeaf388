// The distribution of a weighted sum of squares of a Brownian bridge B, which is what the
// Anderson-Darling statistic tends to. Its weights depend on the ties, so no fixed table will do.

import math { tau }
import ./complex { Complex, one }
import ./search { turning_point }

// This many points invert the transform to about 12 digits. More would only add rounding error.
const contour_points = 32

// Stands for `weight * B(time)^2`. Times ascend, and are strictly between 0 and 1.
pub data Square { time: F64, weight: F64 }

// `own_variance` says how much of the variance comes from each increment's square, and not from
// products of two. It's what changes if the increments aren't normal.
pub data Moments { mean: F64, variance: F64, own_variance: F64 }

pub fn moments(squares: [Square]) -> Moments {
  require not squares.is_empty()

  // An increment's square is weighed by t^2 for each square behind it, and (1 - t)^2 for each
  // ahead.
  var behind = 0.0
  var ahead = math.sum_of(squares, square => square.weight * (1.0 - square.time).powi(2))
  var mean = 0.0, variance = 0.0, own_variance = squares[0].time * ahead * ahead
  for i, square in squares {
    near = square.weight * square.time.powi(2)
    far = square.weight * (1.0 - square.time).powi(2)
    mean += square.weight * square.time * (1.0 - square.time)
    variance += 2.0 * far * (near + 2.0 * behind)
    behind += near
    ahead -= far
    own_variance += stretch_after(squares, i) * (behind + ahead).powi(2)
  }

  Moments { mean, variance, own_variance }
}

// The chance that the sum of the squares is at least x.
pub fn upper_tail(squares: [Square], x: F64) -> F64 {
  if x <= 0.0 { return 1.0 }
  if squares.is_empty() { return 0.0 }

  // The tail falls like exp(-decay * x). Moving the contour by that rate keeps the error relative,
  // so that a tiny probability is as good as a large one.
  decay = turning_point(rate => is_past_first_pole(squares, rate))

  // This is the parabola of Weideman and Trefethen (2007). Its lower half mirrors its upper half.
  points = F64(contour_points)
  var sum = 0.0
  for k in 0..contour_points / 2 {
    angle = (F64(k) + 0.5) * tau / points
    on_parabola = Complex { re: 0.1309 - 0.1194 * angle * angle, im: 0.25 * angle }
    tangent = Complex { re: -2.0 * 0.1194 * angle, im: 0.25 }
    s = on_parabola.scaled(points / x).plus(Complex { re: -decay })
    tail_transform = one.plus(laplace_transform(squares, s).scaled(-1.0)).over(s)
    sum += s.scaled(x).exp().times(tail_transform).times(tangent).im
  }

  // Rounding can leave a chance that's all but 0 or 1 just outside them.
  (2.0 * sum / x).clamp(0.0, 1.0)
}

// The mean of exp(-s * sum). By the formula of Gelfand and Yaglom it's 1 / sqrt(y(1)), where y
// leaves the origin with slope 1, and its slope grows by `2 * s * weight * y` at each square. The
// root is taken a stretch at a time, since y(1) alone doesn't say which of its two roots is meant.
fn laplace_transform(squares: [Square], s: Complex) -> Complex {
  var transform = Complex { re: 1.0 / squares[0].time.sqrt() }
  var relative_slope = Complex { re: 1.0 / squares[0].time }
  for i, square in squares {
    relative_slope = relative_slope.plus(s.scaled(2.0 * square.weight))
    growth = one.plus(relative_slope.scaled(stretch_after(squares, i)))
    relative_slope = relative_slope.over(growth)
    transform = transform.over(growth.sqrt())
  }

  transform
}

// Whether the mean of exp(rate * sum) is infinite, which is when the same y comes back to zero.
fn is_past_first_pole(squares: [Square], rate: F64) -> Bool {
  var y = squares[0].time, slope = 1.0
  for i, square in squares {
    slope -= 2.0 * rate * square.weight * y
    y += slope * stretch_after(squares, i)
    if y <= 0.0 { return true }
  }

  false
}

fn stretch_after(squares: [Square], i: Int) -> F64 {
  end = if i + 1 < squares.size { squares[i + 1].time } else { 1.0 }
  end - squares[i].time
}
