// Swapping the samples swaps the two counts of each step, and changes nothing else.

part of curves

pub proof fn a_swap_mirrors(forward: Curves, backward: Curves, before: [F64], after: [F64]) {
  require forward.describes(before, after), backward.describes(after, before)

  claim forward.mirrors(backward)

  steps_line_up(forward.steps, backward.steps, max(forward.steps.size, backward.steps.size))
}

spec fn has_mirrors_in(steps: [Counts], others: [Counts]) -> Bool {
  every step in steps {
    any other in others { step.mirrors(other) }
  }
}

proof fn steps_line_up(a: [Counts], b: [Counts], count: Int) {
  require is_rising(a), is_rising(b), has_mirrors_in(a, b), has_mirrors_in(b, a)
  require 0 <= count <= max(a.size, b.size)

  claim count <= a.size and count <= b.size and every i in 0..count { a[i].mirrors(b[i]) }

  if count > 0 { steps_line_up(a, b, count - 1) }
}
