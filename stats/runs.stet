// Shares out one run of tied values between the two samples.

import ./curves { Counts }
import ./interleavings { Interleavings }

// A run of tied values, and how many values have been dealt on the way to it.
pub data Run { dealt: Int, tied: Int }

pub fn run_from_front(interleavings: Interleavings, index: Int) -> Run {
  start = if index == 0 { 0 } else { interleavings.stops[index - 1] }
  Run { dealt: start, tied: interleavings.stops[index] - start }
}

pub fn run_from_back(interleavings: Interleavings, index: Int) -> Run {
  dealt = interleavings.sizes.total() - interleavings.stops[index]
  Run { dealt, tied: run_from_front(interleavings, index).tied }
}

// The least and the most that `before` can grow to in this run, without overfilling either sample.
pub fn Run.outcomes(self, before: Int, sizes: Counts) -> (Int, Int) {
  (max(before, @dealt + @tied - sizes.after), min(before + @tied, sizes.before))
}

// How many partial deals there are with each value of `before`.
type Tally = Map<Int, Int>

pub fn count_when_extended(tally: Tally, run: Run, sizes: Counts) -> Int {
  var total = 0
  for before, count in tally {
    (least, most) = run.outcomes(before, sizes)
    total += count * (most - least + 1)
  }

  total
}

pub fn extended_tally(tally: Tally, run: Run, sizes: Counts) -> Tally {
  var longer = Tally()
  for before, count in tally {
    (least, most) = run.outcomes(before, sizes)
    for outcome in least..=most { longer.get_or_insert(outcome, 0) += count }
  }

  longer
}

// The log of "n choose k", for each k from 0 to `last`.
pub fn log_binomials(n: Int, last: Int) -> List<F64> {
  var logs: List<F64> = [0.0]
  for k in 1..=last { logs.push(logs[k - 1] + (F64(n - k + 1) / F64(k)).ln()) }
  logs
}
