// How well a count of a sample's values fits a height of its source's true curve. The weighted gap,
// the band and a budget's range all go by this.

import ./percentiles { rank_of }
import ./search { first_where }

// The log likelihood ratio against a curve's true height being this one, if `count` of a sample's
// values are at or below that point.
pub fn misfit(count: Int, size: Int, height: F64) -> F64 {
  observed = F64(count) / F64(size)
  below = if count == 0 { 0.0 } else { F64(count) * (observed / height).ln() }
  above = if count == size {
    0.0
  } else {
    F64(size - count) * ((1.0 - observed) / (1.0 - height)).ln()
  }

  below + above
}

// How many of a sample's values could be below the true percentile, with less than this misfit. The
// range leaves out its end.
pub fn plausible_counts(percentile: F64, size: Size, allowance: F64) -> (Int, Int) {
  height = percentile / 100.0
  middle = rank_of(percentile, size)
  first = first_where(0, middle, count => misfit(count, size, height) < allowance)
  end = first_where(middle, size + 1, count => misfit(count, size, height) >= allowance)
  (first, end)
}
