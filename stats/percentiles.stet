// Picks a sample's values by percentile or by rank.

part proofs/percentiles

import ./sample { Sample, count_splits, count_up_to, is_percentile, reaches }
import ./search { first_where }

pub fn value_at(sample: Sample, percentile: F64) -> F64 {
  claim result.is_finite() and is_percentile(result, sample.values, percentile)

  rank = rank_of(percentile, sample.values.size)
  proof the_first_rank_to_reach_is_the_percentile(sample, rank, percentile)
  sample.values[rank - 1]
}

// The least rank, from 1, that has this percentage of the values at or below it. Multiplying the
// percentile by the size instead could round to just past a whole number, and pick the next rank.
pub fn rank_of(percentile: F64, size: Size) -> Int {
  claim if size > 0 { 1 <= result <= size and reaches(result, size, percentile) }
  claim if result > 1 { not reaches(result - 1, size, percentile) }

  first_where(1, size, rank => 100.0 * F64(rank) / F64(size) >= percentile)
}

// Nothing bounds what lies beyond either end of a sample.
pub fn ranked(sample: Sample, rank: Int) -> F64 {
  if rank == 0 { return -F64.infinity() }
  if rank == sample.values.size + 1 { return F64.infinity() }
  sample.values[rank - 1]
}
