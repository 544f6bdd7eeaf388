// Binary searches, for tests that stay true once they've turned true.

// Returns the first number in `start..end` that passes the test, or `end` if none does.
pub fn first_where(start: Int, end: Int, is_past: pure fn(Int) -> Bool) -> Int {
  var low = start, high = end
  while low < high {
    invariant start > end or start <= low <= high <= end

    middle = low + (high - low) / 2
    if is_past(middle) { high = middle } else { low = middle + 1 }
  }

  high
}

// Finds where a test of positive numbers turns true. The test holds at the result, which is past
// the turning point by about a millionth of itself, or of 1 if that's more.
pub fn turning_point(is_past: pure fn(F64) -> Bool) -> F64 {
  var low = 0.0, high = 1.0
  while not is_past(high) { (low, high) = (high, 2.0 * high) }

  for _ in 0..20 {
    middle = (low + high) / 2.0
    if is_past(middle) { high = middle } else { low = middle }
  }

  high
}

expect first_where(2, 9, n => n >= 4) == 4
expect first_where(2, 9, _ => false) == 9
expect 30.3 <= turning_point(x => x >= 30.3) <= 30.30003
expect 0.3 <= turning_point(x => x >= 0.3) <= 0.300001
