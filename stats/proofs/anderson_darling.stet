// Swapping the samples leaves the probability unchanged, to the last bit.

part of anderson_darling

pub proof fn is_symmetric(forward: Curves, backward: Curves) {
  require forward.mirrors(backward)

  claim if run(forward) returns a and run(backward) returns b {
    identical(a.probability, b.probability)
  }

  a_swap_keeps_the_terms(forward, backward)
}

proof fn a_swap_keeps_the_terms(forward: Curves, backward: Curves) {
  require forward.mirrors(backward)

  claim if terms_of(forward) returns a and terms_of(backward) returns b { identical(a, b) }
}
