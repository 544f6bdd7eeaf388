// Lists every way to deal the pool, one run of ties at a time, and says beforehand how long that
// list would be.

import ./curves { Counts }
import ./runs { Run }

// One way to share out some runs of ties. `log_ways` is the log of how many interleavings do so,
// and `score` is whatever the caller works out along the way.
pub data Partial<Score: Plain> { before: Int, log_ways: F64, score: Score }

// The one way to deal no values.
pub fn undealt<Score: Plain>(score: Score) -> List<Partial<Score>> {
  [Partial { before: 0, log_ways: 0.0, score }]
}

// Every way to go on through this run. Each keeps the score that it had.
pub fn extended<Score: Plain>(
  partials: [Partial<Score>],
  run: Run,
  sizes: Counts,
) -> List<Partial<Score>> {
  log_choices = log_binomials(run.tied, min(run.tied, sizes.before))
  var longer = List<Partial<Score>>()
  for partial in partials {
    (least, most) = run.outcomes(partial.before, sizes)
    for before in least..=most {
      log_ways = partial.log_ways + log_choices[before - partial.before]
      longer.push(Partial { before, log_ways, score: partial.score })
    }
  }

  longer
}

// `next` is given a partial deal's score, and how it shared out the values that are dealt. Doing
// this as part of `extended` took about 50% longer.
pub fn rescore<Score: Plain>(
  edit partials: [Partial<Score>],
  dealt: Int,
  next: pure fn(Score, Counts) -> Score,
) {
  for edit partial in partials {
    counts = Counts { before: partial.before, after: dealt - partial.before }
    partial.score = next(partial.score, counts)
  }
}

// The log of how many interleavings there are in all.
pub fn log_all_ways(sizes: Counts) -> F64 {
  log_binomials(sizes.total(), sizes.before)[sizes.before]
}

// The log of "n choose k", for each k from 0 to `last`.
fn log_binomials(n: Int, last: Int) -> List<F64> {
  var logs: List<F64> = [0.0]
  for k in 1..=last { logs.push(logs[k - 1] + (F64(n - k + 1) / F64(k)).ln()) }
  logs
}

// How many partial deals a list would have with each value of `before`. It's far cheaper than the
// list, so it can tell that one would be too long.
pub type Tally { counts: Map<Int, Int> }

pub fn Tally.undealt() -> Tally { Tally { counts: Map.of_pairs([(0, 1)]) } }

pub fn Tally.size_when_extended(self, run: Run, sizes: Counts) -> Int {
  var total = 0
  for before, count in @counts {
    (least, most) = run.outcomes(before, sizes)
    total += count * (most - least + 1)
  }

  total
}

pub fn Tally.extended(self, run: Run, sizes: Counts) -> Tally {
  var counts = Map<Int, Int>()
  for before, count in @counts {
    (least, most) = run.outcomes(before, sizes)
    for outcome in least..=most { counts.get_or_insert(outcome, 0) += count }
  }

  Tally { counts }
}
