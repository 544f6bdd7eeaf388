// The two-sided Kolmogorov-Smirnov test, which goes by the largest gap between the curves.

import ./curves { Curves, lead }
import ./fraction { Fraction }
import ./interleavings { Interleavings }
import ./probability { Probability }

pub data KolmogorovSmirnov {
  // The largest vertical gap between the two cumulative curves.
  gap: Fraction,
  // The least value at which the gap is that large.
  at: F64,
  probability: Probability,
}

pub fn run(curves: Curves) -> KolmogorovSmirnov {
  widest = widest_step(curves)
  largest_lead = lead(curves.sizes, curves.steps[widest]).abs()
  KolmogorovSmirnov {
    gap: Fraction(largest_lead, curves.sizes.before * curves.sizes.after),
    at: curves.values[widest],
    probability: exact_probability(Interleavings(curves), largest_lead),
  }
}

fn widest_step(curves: Curves) -> Int {
  claim 0 <= result < curves.steps.size
  claim every step in curves.steps {
    lead(curves.sizes, step).abs() <= lead(curves.sizes, curves.steps[result]).abs()
  }

  curves.steps.find_max_by(step => lead(curves.sizes, step).abs())
    else panic("samples aren't empty")
}

fn exact_probability(interleavings: Interleavings, largest_lead: Int) -> Probability {
  interleavings.share_reaching(seen => lead(interleavings.sizes, seen).abs() >= largest_lead)
}
