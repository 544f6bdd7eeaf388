// Swapping the samples leaves the probability unchanged, to the last bit.

part of weighted_gap

pub proof fn is_symmetric(forward: Curves, backward: Curves) {
  require forward.mirrors(backward)

  claim if run(forward) returns a and run(backward) returns b {
    identical(a.probability, b.probability)
  }

  a_swap_keeps_the_interleavings(forward, backward)
  a_swap_keeps_the_ratios(forward, backward)
}

proof fn a_swap_keeps_the_ratios(forward: Curves, backward: Curves) {
  require forward.mirrors(backward)

  claim if ratios_of(forward) returns a and ratios_of(backward) returns b { identical(a, b) }

  if ratios_of(forward) returns a and ratios_of(backward) returns b {
    prove every i in 0..a.size { identical(a[i], b[i]) } by {
      a_swap_keeps_a_ratio(forward.sizes, forward.steps[i], backward.sizes, backward.steps[i])
    }
  }
}

proof fn a_swap_keeps_a_ratio(sizes: Counts, seen: Counts, swapped_sizes: Counts, swapped: Counts) {
  require sizes.mirrors(swapped_sizes), seen.mirrors(swapped)

  claim identical(log_ratio(sizes, seen), log_ratio(swapped_sizes, swapped))

  height = F64(seen.total()) / F64(sizes.total())
  addition_commutes(
    misfit(seen.before, sizes.before, height),
    misfit(seen.after, sizes.after, height),
  )
}

proof fn addition_commutes(a: F64, b: F64) { claim identical(a + b, b + a) }
