// The two cumulative curves, as counts. Every statistic is worked out from these.

part proofs/curves

import ./sample { Sample, count_splits, count_up_to }

// A number of values from each sample.
pub data Counts { before: Size, after: Size }

pub fn Counts.total(self) -> Int { @before + @after }

pub fn Counts.minus(self, other: Counts) -> Counts {
  Counts { before: @before - other.before, after: @after - other.after }
}

// There's one step for each distinct value, in ascending order, so tied values are stepped over
// together. A step counts the values that are no greater than its own.
pub data Curves { sizes: Counts, values: List<F64>, steps: List<Counts> }

pub fn Curves.new(before: Sample, after: Sample) -> Curves {
  claim result.describes(before.values, after.values)

  sizes = Counts { before: before.values.size, after: after.values.size }
  var values = List<F64>(), steps = List<Counts>()
  var seen = Counts { before: 0, after: 0 }
  while seen != sizes {
    invariant seen.before <= sizes.before and seen.after <= sizes.after
    invariant values.size == steps.size and (steps.size > 0 or seen.before + seen.after == 0)
    invariant if steps.size > 0 { steps[steps.size - 1] == seen }
    invariant is_rising(steps)
    invariant every i, step in steps { step.is_at(values[i], before.values, after.values) }
    invariant every x: F64 {
      has_step_for(steps, x, before.values, after.values)
        or is_beyond(seen, x, before.values, after.values)
    }

    decreases sizes.before + sizes.after - seen.before - seen.after

    value = least_unseen(before.values, after.values, seen)
    prove seen.before <= count_up_to(before.values, value)
        and seen.after <= count_up_to(after.values, value) by {
      count_splits(before.values, value)
      count_splits(after.values, value)
      if values.last() is some(previous) {
        count_splits(before.values, previous)
        count_splits(after.values, previous)
      }
    }

    spec earlier = seen
    seen = Counts {
      before: step_over(before, seen.before, value),
      after: step_over(after, seen.after, value),
    }

    prove every x: F64 {
      if is_beyond(earlier, x, before.values, after.values) {
        seen.is_at(x, before.values, after.values)
          or is_beyond(seen, x, before.values, after.values)
      }
    } by {
      count_splits(before.values, x)
      count_splits(after.values, x)
      prove value <= x
    }

    values.push(value)
    steps.push(seen)
  }

  Curves { sizes, values, steps }
}

fn least_unseen(before: [F64], after: [F64], seen: Counts) -> F64 {
  if seen.before == before.size { return after[seen.after] }
  if seen.after == after.size { return before[seen.before] }
  min(before[seen.before], after[seen.after])
}

// Returns the first index from `start` on whose value is greater than this one.
fn step_over(sample: Sample, start: Size, value: F64) -> Size {
  claim if start <= count_up_to(sample.values, value) {
    result == count_up_to(sample.values, value)
  }

  proof count_splits(sample.values, value)
  var end = start
  while end < sample.values.size and sample.values[end] <= value { end += 1 }
  end
}

// How far the before curve is above the after curve, times both sizes, which makes it whole.
pub fn lead(sizes: Counts, seen: Counts) -> Int {
  seen.before * sizes.after - seen.after * sizes.before
}

// Each step is what counting the samples at its value gives, and no step is missing or repeated.
pub spec fn Curves.describes(self, before: [F64], after: [F64]) -> Bool {
  @sizes.before == before.size
    and @sizes.after == after.size
    and @values.size == @steps.size
    and @steps.size > 0
    and (every i, step in @steps { step.is_at(@values[i], before, after) })
    and is_rising(@steps)
    and every x: F64 { has_step_for(@steps, x, before, after) }
}

spec fn is_rising(steps: [Counts]) -> Bool {
  every j, step in steps {
    step.before + step.after > 0
      and every i in 0..j { steps[i].before + steps[i].after < step.before + step.after }
  }
}

pub spec fn Counts.is_at(self, x: F64, before: [F64], after: [F64]) -> Bool {
  @before == count_up_to(before, x) and @after == count_up_to(after, x)
}

// Below the first step, both curves are at zero.
pub spec fn has_step_for(steps: [Counts], x: F64, before: [F64], after: [F64]) -> Bool {
  count_up_to(before, x) + count_up_to(after, x) == 0
    or any step in steps { step.is_at(x, before, after) }
}

spec fn is_beyond(seen: Counts, x: F64, before: [F64], after: [F64]) -> Bool {
  count_up_to(before, x) >= seen.before
    and count_up_to(after, x) >= seen.after
    and not seen.is_at(x, before, after)
}

pub spec fn Counts.mirrors(self, other: Counts) -> Bool {
  @before == other.after and @after == other.before
}

pub spec fn Curves.mirrors(self, other: Curves) -> Bool {
  @sizes.mirrors(other.sizes)
    and @steps.size == other.steps.size
    and every i, step in @steps { step.mirrors(other.steps[i]) }
}
