expect Sample.new([3.0, 1.0, 3.0, -2.0], :before).values == [-2.0, 1.0, 3.0, 3.0]
expect Sample.new([], :after) fails :empty(:after)

test "a value that isn't finite is refused, by its index in the caller's list" {
  bad = each(F64.nan(), F64.infinity(), -F64.infinity())
  expect Sample.new([9.0, bad, 1.0], :before) fails :not_finite(:before, 1)
}
