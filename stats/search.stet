// Finds where a test of positive numbers turns true. The test holds at the result, which is past
// the turning point by about a millionth of itself, or of 1 if that's more.
pub fn turning_point(is_past: pure fn(F64) -> Bool) -> F64 {
  var low = 0.0, high = 1.0
  while not is_past(high) { (low, high) = (high, 2.0 * high) }

  for _ in 0..20 {
    middle = (low + high) / 2.0
    if is_past(middle) { high = middle } else { low = middle }
  }

  high
}

expect 30.3 <= turning_point(x => x >= 30.3) <= 30.30003
expect 0.3 <= turning_point(x => x >= 0.3) <= 0.300001
