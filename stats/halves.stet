// Counts the interleavings whose terms add up to a threshold or more. Their sums hardly ever
// coincide, so they can't be merged as they go. Instead this lists the ways to deal the front and
// the back, and pairs them up by sorting, which takes about the square root of the work.

import ./curves { Counts }
import ./interleavings { Interleavings }
import ./partials { Partial, Tally, extended, log_all_ways, rescore, undealt }
import ./probability { Probability }

// The most partial deals to list. It's enough for any 40 values.
const max_partials = 1 << 22

// The front or the back of a deal, whose score is the sum of its terms.
type Half = Partial<F64>

// `term` is given the counts at the end of a run of ties, and the run's size. Returns none if there
// would be too many partial deals to list.
pub fn share_adding_up_to(
  interleavings: Interleavings,
  threshold: F64,
  term: pure fn(Counts, Int) -> F64,
) -> Probability? {
  split = try plan_split(interleavings)
  sizes = interleavings.sizes

  var fronts = undealt(0.0)
  for index in 0..split {
    run = interleavings.run_from_front(index)
    fronts = extended(fronts, run, sizes)
    rescore(edit fronts, interleavings.stops[index], (sum, seen) => sum + term(seen, run.tied))
  }

  // From the back, a run's end comes first, so its term is added before it's dealt.
  var backs = undealt(0.0)
  for index in reverse split..interleavings.stops.size {
    run = interleavings.run_from_back(index)
    rescore(edit backs, run.dealt, (sum, unseen) => sum + term(sizes.minus(unseen), run.tied))
    backs = extended(backs, run, sizes)
  }

  interleavings.exact(share_of_pairs(fronts, backs, sizes, threshold))
}

// Returns how many runs the front should take. It only counts partial deals, so giving up is cheap.
fn plan_split(interleavings: Interleavings) -> Int? {
  sizes = interleavings.sizes
  var fronts = Tally.undealt(), backs = Tally.undealt()
  var front_end = 0, back_start = interleavings.stops.size, listed = 0
  while front_end < back_start {
    front_run = interleavings.run_from_front(front_end)
    back_run = interleavings.run_from_back(back_start - 1)
    front_count = fronts.size_when_extended(front_run, sizes)
    back_count = backs.size_when_extended(back_run, sizes)
    listed += min(front_count, back_count)
    if listed > max_partials { return none }

    if front_count <= back_count {
      fronts = fronts.extended(front_run, sizes)
      front_end += 1
    } else {
      backs = backs.extended(back_run, sizes)
      back_start -= 1
    }
  }

  front_end
}

fn share_of_pairs(fronts: [Half], backs: [Half], sizes: Counts, threshold: F64) -> F64 {
  log_total = log_all_ways(sizes)
  backs_by_count = backs.group_by(back => back.before)
  var reaching = 0.0, short = 0.0
  for before, group in fronts.group_by(front => front.before) {
    partners = backs_by_count.get(sizes.before - before) else panic("every front can be finished")
    ranking = Ranking(partners)
    for front in group {
      weight = (front.log_ways + ranking.log_unit - log_total).exp()
      ways = ranking.ways_from[ranking.sums.partition_point(sum => front.score + sum < threshold)]
      reaching += weight * ways
      short += weight * (ranking.ways_from[0] - ways)
    }
  }

  reaching / (reaching + short)
}

// Partial deals in order of their sums. `ways_from[i]` counts the interleavings from the ith on, in
// units of `exp(log_unit)`, so that it can't overflow.
data Ranking { sums: List<F64>, ways_from: List<F64>, log_unit: F64 }

fn Ranking.new(partials: [Half]) -> Ranking {
  ranked = partials.sorted_by(partial => partial.score)
  log_unit = ranked.map(partial => partial.log_ways).max() else panic("a group isn't empty")
  var ways_from = List.filled(ranked.size + 1, 0.0)
  for i, partial in reverse ranked {
    ways_from[i] = ways_from[i + 1] + (partial.log_ways - log_unit).exp()
  }

  Ranking { sums: ranked.map(partial => partial.score), ways_from, log_unit }
}
