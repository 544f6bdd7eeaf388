const endless = F64.infinity()

test "a timeout must be finite and above zero" {
  expect Timeout(each(0.0, -0.0, -1.0, F64.nan(), endless, -endless)) fails BadTimeout { .. }
  limit = each(5e-324, 2000.0, F64.max_value())
  expect Timeout(limit).limit == limit
}

expect "{BadTimeout { limit: -1.0 }}" == "the timeout -1 isn't finite and above zero"

test "a value times out at the limit, and not just below it" {
  just_below = 10.0.nextafter(0.0)
  values = [endless, 3.0, 10.0, just_below, 11.0, -endless]
  expect Timeout(10.0).cap(values) == [10.0, 3.0, 10.0, just_below, 10.0, -endless]
  expect Timeout(10.0).count_in(values, [10.0]) is TimedOut { before: 3, after: 1, .. }
}

test "a NaN isn't taken for a timeout" {
  expect Timeout(10.0).cap([F64.nan()])[0].is_nan()
  expect Timeout(10.0).count_in([F64.nan()], []).before == 0
}
