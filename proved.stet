// Laws of the public functions, in terms of the caller's own lists. This file is only for proofs.

import ./stats/sample { count_up_to }
import ./twosample { kolmogorov_smirnov }

// The gap between the cumulative curves at x, times both sizes.
spec fn scaled_gap(before: [F64], after: [F64], x: F64) -> Int {
  difference = count_up_to(before, x) * after.size - count_up_to(after, x) * before.size
  max(difference, -difference)
}

pub proof fn the_gap_is_reached(before: [F64], after: [F64]) {
  claim if kolmogorov_smirnov(before, after) returns found {
    scaled_gap(before, after, found.at) * found.gap.denominator
      == found.gap.numerator * (before.size * after.size)
  }
}

pub proof fn no_gap_is_larger(before: [F64], after: [F64], x: F64) {
  claim if kolmogorov_smirnov(before, after) returns found {
    scaled_gap(before, after, x) <= scaled_gap(before, after, found.at)
  }
}
