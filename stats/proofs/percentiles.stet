// Picking by rank from a sorted sample gives the percentile, even if values tie.

part of percentiles

proof fn the_first_rank_to_reach_is_the_percentile(sample: Sample, rank: Int, percentile: F64) {
  require 1 <= rank <= sample.values.size, reaches(rank, sample.values.size, percentile)
  require rank == 1 or not reaches(rank - 1, sample.values.size, percentile)

  claim is_percentile(sample.values[rank - 1], sample.values, percentile)

  values = sample.values
  picked = values[rank - 1]
  more_reach_too(rank, count_up_to(values, picked), values.size, percentile)
  prove every value in values {
    if value < picked {
      not reaches(count_up_to(values, value), values.size, percentile)
    }
  } by {
    count_splits(values, value)
  }
}

proof fn more_reach_too(fewer: Size, more: Size, size: Size, percentile: F64) {
  require fewer <= more <= size, size > 0

  claim if reaches(fewer, size, percentile) { reaches(more, size, percentile) }
}
