test figure {
  2686.5              => "2686.5"
  0.10000000000000003 => "0.1"
  -27.272727272727273 => "-27.2727"
  0.99999996          => "1"
  123456789.25        => "123456789"
  2.8421709430404e-14 => "2.84217e-14"
  -0.0                => "0"
  -F64.infinity()     => "-Infinity"
}

test limit_of {
  Budget { percentile: 1.0 }                                    => "may not rise"
  Budget { percentile: 1.0, amount: 0.5 }                       => "may rise by 0.5"
  Budget { percentile: 1.0, direction: :fall, percentage: 2.5 } => "may fall by 2.5%"
}

test "rounding a figure keeps its sign, and nearly all of its size" (value: F64) {
  if value.is_finite() {
    shown = figure(value).to_float() else panic("a figure is a number")
    expect shown.sign() == value.sign() and shown.is_near(value, 1e-5 * value.abs())
  }
}
