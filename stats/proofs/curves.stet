// Swapping the samples swaps the two counts of each step, and changes nothing else.

part of curves

pub proof fn a_swap_mirrors(forward: Curves, backward: Curves, before: [F64], after: [F64]) {
  require forward.describes(before, after), backward.describes(after, before)

  claim forward.mirrors(backward)

  a_swap_keeps_each_step(forward, backward, before, after)
  a_swap_keeps_each_step(backward, forward, after, before)
  steps_line_up(forward.steps, backward.steps, max(forward.steps.size, backward.steps.size))
}

spec fn has_mirrors_in(steps: [Counts], others: [Counts]) -> Bool {
  every step in steps {
    any other in others { step.mirrors(other) }
  }
}

proof fn a_swap_keeps_each_step(forward: Curves, backward: Curves, before: [F64], after: [F64]) {
  require forward.describes(before, after), backward.describes(after, before)

  claim has_mirrors_in(forward.steps, backward.steps)

  prove every i, step in forward.steps {
    any other in backward.steps { step.mirrors(other) }
  } by {
    prove has_step_for(backward.steps, forward.values[i], after, before)
  }
}

proof fn steps_line_up(a: [Counts], b: [Counts], count: Int) {
  require is_rising(a), is_rising(b), has_mirrors_in(a, b), has_mirrors_in(b, a)
  require 0 <= count <= max(a.size, b.size)

  claim count <= a.size and count <= b.size and every i in 0..count { a[i].mirrors(b[i]) }

  if count > 0 {
    steps_line_up(a, b, count - 1)
    prove count <= a.size and count <= b.size
    prove a[count - 1].mirrors(b[count - 1])
  }
}
