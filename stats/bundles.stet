// Estimates the share of the interleavings whose terms add up to a threshold or more, where there
// are too many to list. It deals one run at a time with the true chances, and keeps the work small
// by bundling partial deals that have the same count and neighboring sums.

import math
import ./curves { Counts }
import ./probability { Chance }
import ./runs { Run }

// No estimate is less than this, since what's written off as negligible can add up to as much.
const least_share = 1e-9

// The estimate is raised by this factor, so that it errs on the large side.
const margin = 1.1

// Some partial deals, with their mean sum and their share of all the interleavings.
data Bundle { sum: F64, share: F64 }

// `term` is given a run's index, and the counts at its start and at its end. It can't be negative.
pub fn share_adding_up_to(
  runs: [Run],
  sizes: Counts,
  threshold: F64,
  term: pure fn(Int, Counts, Counts) -> F64,
) -> Chance {
  // The deals that are still short of the threshold, for each value of `before`.
  var short = Map<Int, List<Bundle>>(), reached = 0.0
  short[0] = [Bundle { sum: 0.0, share: 1.0 }]
  for index, run in runs {
    negligible = max(1e-5 * least_share, 1e-6 * reached)
    stride = stride_of(run, runs, sizes)
    var longer = Map<Int, List<Bundle>>()
    for before, bundles in short {
      start = Counts { before, after: run.dealt - before }
      for (end, chance) in outcomes_of(run, start, sizes, stride) {
        step = Bundle { sum: term(index, start, end), share: chance }
        edit arrivals = longer.get_or_insert(end.before, [])
        reached += extend(edit arrivals, bundles, step, threshold, negligible)
      }
    }

    longer.retain((_, bundles) => not bundles.is_empty())
    for _, edit bundles in longer { bundles = rebundled(bundles, runs.size) }
    short = longer
  }

  (margin * reached).clamp(least_share, 1.0)
}

// Takes the bundles one step further. Those that are still short go into `arrivals`, and the result
// is the share of the others. A negligible one joins the next, or at the end counts as reaching.
fn extend(
  edit arrivals: List<Bundle>,
  bundles: [Bundle],
  step: Bundle,
  threshold: F64,
  negligible: F64,
) -> F64 {
  var reached = 0.0, share = 0.0
  for bundle in bundles {
    sum = bundle.sum + step.sum
    share += bundle.share * step.share
    if sum >= threshold {
      reached += replace(edit share, 0.0)
    } else if share >= negligible {
      arrivals.push(Bundle { sum, share: replace(edit share, 0.0) })
    }
  }

  reached + share
}

// Joins neighbors, largest sums first, while they're a small part of the share with sums as large.
// A grid of sums wouldn't do: a tie's term can be thousands of times what tells a rare deal from a
// common one. The errors add up as squares over the rounds, so more rounds take smaller bundles.
fn rebundled(bundles: [Bundle], rounds: Size) -> List<Bundle> {
  small_part = min(1.0 / F64(rounds).sqrt(), 0.1)
  var fewer = List<Bundle>(), as_large = 0.0
  for bundle in bundles.sorted_by(each => -each.sum) {
    as_large += bundle.share
    if edit fewer.last() is some(last) and last.share + bundle.share <= small_part * as_large {
      last.share += bundle.share
      last.sum += (bundle.sum - last.sum) * bundle.share / last.share
    } else {
      fewer.push(bundle)
    }
  }

  fewer
}

// Where `before` varies widely at the end of a run, multiples of a stride can stand for all of its
// values. The stride has to be fine if this run's term is most of the sum, and can be coarse if
// other terms blur it. A term that has only a few likely values blurs nothing.
fn stride_of(run: Run, runs: [Run], sizes: Counts) -> Int {
  blurring = runs
    .filter(other => other == run or deviation(other.dealt + other.tied, sizes) >= 10.0)
    .sum(other => other.tied)

  coarseness = min(0.02 * (F64(blurring) / F64(run.tied)).powi(2), 0.5)
  max(Int(min(coarseness * deviation(run.dealt + run.tied, sizes), deviation(run.tied, sizes))), 1)
}

// The standard deviation of how many of these values `before` gets, if the samples have this room.
fn deviation(values: Int, room: Counts) -> F64 {
  total = F64(room.total())
  (F64(room.before * room.after) * F64(values * (room.total() - values)) / total).sqrt() / total
}

// The counts that a run can end with, and their chances. It leaves out those that are so far from
// the mean that their chances are far below `least_share`.
//
// `Run.chances` has more digits, but must step through every count, and here there can be millions.
// The logs of factorials go straight to the few that are kept, with enough digits for an estimate.
fn outcomes_of(run: Run, start: Counts, sizes: Counts, usual_stride: Int) -> List<(Counts, F64)> {
  room = sizes.minus(start)
  mean = start.before + run.tied * room.before / room.total()
  spread = deviation(run.tied, room)
  reach = Int(8.0 * spread) + 10
  (least, most) = run.outcomes(start.before, sizes)

  // If a sample is all but full already, the usual stride could step over every outcome.
  stride = if F64(usual_stride) <= 2.0 * spread { usual_stride } else { 1 }
  log_all_ways = log_binomial(room.total(), run.tied)
  var outcomes = List<(Counts, F64)>()
  for strides in max(least, mean - reach).ceil_div(stride)..=min(most, mean + reach) / stride {
    end = Counts { before: strides * stride, after: run.dealt + run.tied - strides * stride }
    taken = end.minus(start)
    log_ways = log_binomial(room.before, taken.before) + log_binomial(room.after, taken.after)
    outcomes.push((end, (log_ways - log_all_ways).exp()))
  }

  listed = math.sum_of(outcomes, ((_, chance)) => chance)
  outcomes.map(((end, chance)) => (end, chance / listed))
}

fn log_binomial(n: Int, k: Int) -> F64 {
  F64(n + 1).ln_gamma() - F64(k + 1).ln_gamma() - F64(n - k + 1).ln_gamma()
}
