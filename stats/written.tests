test "a percentage is taken with one rounding, and no overflow on the way" {
  expect percent_of(29.0, 100.0) == 29.0 and percent_of(4.1, 3000.0) == 123.0
  expect percent_of(10.0, 0.7) == 0.07
  expect percent_of(0.0, 5.0) == 0.0 and percent_of(5.0, -0.0) == 0.0
  expect percent_of(50.0, 1.6e308) == 8e307 and percent_of(200.0, 1.6e308) == F64.infinity()
  expect percent_of(1e-300, 1e-300) == 0.0
}

test adds_up {
  0.3, 0.1, 0.4                  => true
  0.1, 0.2, 0.3                  => true
  0.1, 0.2, 0.30000000000000004  => false
  -1000.1, 1000.2, 0.1           => true
  0.9999999999999999, 1e-16, 1.0 => true
  0.0, 0.0, -0.0                 => true
  1e300, 0.0, 1e300              => true
  1e300, 1e-300, 1e300           => false
  1.0, F64.infinity(), 1.0       => false
}

test "sums of thousandths add up, and no others" (a: i32, b: i32) {
  missed_by = each(-1, 0, 1)
  total = F64(Int(a) + b + missed_by) / 1000.0
  expect adds_up(F64(a) / 1000.0, F64(b) / 1000.0, total) == (missed_by == 0)
}

test "all of a value is that value" (value: F64) {
  if value.is_finite() { expect percent_of(100.0, value.abs()) == value.abs() }
}
