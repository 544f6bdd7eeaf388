// The two-sided Kolmogorov-Smirnov test, which goes by the largest gap between the curves.

import math { pi, tau }
import ./curves { Counts, Curves, lead }
import ./fraction { Fraction }
import ./interleavings { Interleavings, a_swap_keeps_the_interleavings }
import ./probability { Probability }

// The exact count takes time in proportion to the product of the sizes, at worst.
const max_exact_product = 10_000 * 10_000

// The approximation is poor if either sample is this small, however large the other is.
const always_exact_size = 100

// It's also poor if nearly all the values tie. With that tie dealt at once, the exact count takes
// time in proportion to the square of the number outside it.
const max_outside_tie = 5000

pub data KolmogorovSmirnov {
  // The largest vertical gap between the two cumulative curves.
  gap: Fraction,
  // The least value at which the gap is that large.
  at: F64,
  probability: Probability,
}

pub fn run(curves: Curves) -> KolmogorovSmirnov {
  widest = widest_step(curves)
  largest_lead = lead(curves.sizes, curves.steps[widest]).abs()
  KolmogorovSmirnov {
    gap: Fraction(largest_lead, curves.sizes.before * curves.sizes.after),
    at: curves.values[widest],
    probability: probability_of(Interleavings(curves), largest_lead),
  }
}

fn widest_step(curves: Curves) -> Int {
  claim 0 <= result < curves.steps.size
  claim every step in curves.steps {
    lead(curves.sizes, step).abs() <= lead(curves.sizes, curves.steps[result]).abs()
  }

  curves.steps.find_max_by(step => lead(curves.sizes, step).abs())
    else panic("samples aren't empty")
}

fn probability_of(interleavings: Interleavings, largest_lead: Int) -> Probability {
  sizes = interleavings.sizes
  if sizes.before * sizes.after <= max_exact_product
      or min(sizes.before, sizes.after) <= always_exact_size {
    return interleavings.share_reaching(seen => is_as_wide(sizes, seen, largest_lead))
  }

  tie = interleavings.longest_run()
  if sizes.total() - tie.tied <= max_outside_tie {
    return interleavings.share_reaching_around(tie, seen => is_as_wide(sizes, seen, largest_lead))
  }

  approximate_probability(sizes, largest_lead)
}

fn is_as_wide(sizes: Counts, seen: Counts, largest_lead: Int) -> Bool {
  lead(sizes, seen).abs() >= largest_lead
}

// This ignores ties, which can only make the true probability smaller.
fn approximate_probability(sizes: Counts, largest_lead: Int) -> Probability {
  spread = (F64(sizes.before * sizes.after) * F64(sizes.total())).sqrt()
  Probability { value: kolmogorov_tail(F64(largest_lead) / spread), method: :approximate }
}

// The chance that a Brownian bridge gets as far as x from zero. Each of its two series reaches a
// float's precision in five terms, on its own side of 1.
fn kolmogorov_tail(x: F64) -> F64 {
  if x == 0.0 { return 1.0 }

  var sum = 0.0
  if x < 1.0 {
    for k in 1..=5 { sum += (-(F64(2 * k - 1) * pi / x).powi(2) / 8.0).exp() }
    1.0 - tau.sqrt() / x * sum
  } else {
    for k in reverse 1..=5 { sum = (-2.0 * (F64(k) * x).powi(2)).exp() - sum }
    2.0 * sum
  }
}

pub proof fn is_symmetric(forward: Curves, backward: Curves) {
  require forward.mirrors(backward)

  claim if run(forward) returns a and run(backward) returns b {
    identical(a.probability, b.probability)
  }

  a_swap_keeps_the_interleavings(forward, backward)
}
