// Counts the interleavings whose terms add up to a threshold or more. Their sums hardly ever
// coincide, so they can't be merged as they go. Instead this lists the ways to deal the front and
// the back, and pairs them up by sorting, which takes about the square root of the work.

import ./curves { Counts }
import ./interleavings { Interleavings }
import ./probability { Probability }
import ./runs

// The most partial deals to list. It's enough for any 40 values.
const max_partials = 1 << 22

// One way to share out some runs of ties. `log_ways` is the log of how many interleavings do so.
data Partial { before: Int = 0, sum: F64 = 0.0, log_ways: F64 = 0.0 }

// `term` is given the counts at the end of a run of ties, and the run's size. Returns none if there
// would be too many partial deals to list.
pub fn share_adding_up_to(
  interleavings: Interleavings,
  threshold: F64,
  term: pure fn(Counts, Int) -> F64,
) -> Probability? {
  split = try plan_split(interleavings)
  sizes = interleavings.sizes

  var fronts: List<Partial> = [Partial {}]
  for index in 0..split {
    run = interleavings.run_from_front(index)
    fronts = extended(fronts, run, sizes)
    add_terms(edit fronts, interleavings.stops[index], seen => term(seen, run.tied))
  }

  var backs: List<Partial> = [Partial {}]
  for index in reverse split..interleavings.stops.size {
    run = interleavings.run_from_back(index)
    add_terms(edit backs, run.dealt, unseen => term(sizes.minus(unseen), run.tied))
    backs = extended(backs, run, sizes)
  }

  interleavings.exact(share_of_pairs(fronts, backs, sizes, threshold))
}

// Returns how many runs the front should take. It only counts partial deals, so giving up is cheap.
fn plan_split(interleavings: Interleavings) -> Int? {
  sizes = interleavings.sizes
  var fronts = Map.of_pairs([(0, 1)]), backs = Map.of_pairs([(0, 1)])
  var front_end = 0, back_start = interleavings.stops.size, listed = 0
  while front_end < back_start {
    front_run = interleavings.run_from_front(front_end)
    back_run = interleavings.run_from_back(back_start - 1)
    front_count = runs.count_when_extended(fronts, front_run, sizes)
    back_count = runs.count_when_extended(backs, back_run, sizes)
    listed += min(front_count, back_count)
    if listed > max_partials { return none }

    if front_count <= back_count {
      fronts = runs.extended_tally(fronts, front_run, sizes)
      front_end += 1
    } else {
      backs = runs.extended_tally(backs, back_run, sizes)
      back_start -= 1
    }
  }

  front_end
}

fn extended(partials: [Partial], run: runs.Run, sizes: Counts) -> List<Partial> {
  log_choices = runs.log_binomials(run.tied, min(run.tied, sizes.before))
  var longer = List<Partial>()
  for partial in partials {
    (least, most) = run.outcomes(partial.before, sizes)
    for before in least..=most {
      log_ways = partial.log_ways + log_choices[before - partial.before]
      longer.push(Partial { before, sum: partial.sum, log_ways })
    }
  }

  longer
}

fn add_terms(edit partials: [Partial], dealt: Int, term: pure fn(Counts) -> F64) {
  for edit partial in partials {
    partial.sum += term(Counts { before: partial.before, after: dealt - partial.before })
  }
}

fn share_of_pairs(fronts: [Partial], backs: [Partial], sizes: Counts, threshold: F64) -> F64 {
  log_all_ways = runs.log_binomials(sizes.total(), sizes.before)[sizes.before]
  backs_by_count = backs.group_by(back => back.before)
  var reaching = 0.0, short = 0.0
  for before, group in fronts.group_by(front => front.before) {
    partners = backs_by_count.get(sizes.before - before) else panic("every front can be finished")
    ranking = Ranking(partners)
    for front in group {
      weight = (front.log_ways + ranking.log_unit - log_all_ways).exp()
      ways = ranking.ways_from[ranking.sums.partition_point(sum => front.sum + sum < threshold)]
      reaching += weight * ways
      short += weight * (ranking.ways_from[0] - ways)
    }
  }

  reaching / (reaching + short)
}

// Partial deals in order of their sums. `ways_from[i]` counts the interleavings from the ith on, in
// units of `exp(log_unit)`, so that it can't overflow.
data Ranking { sums: List<F64>, ways_from: List<F64>, log_unit: F64 }

fn Ranking.new(partials: [Partial]) -> Ranking {
  ranked = partials.sorted_by(partial => partial.sum)
  log_unit = ranked.map(partial => partial.log_ways).max() else panic("a group isn't empty")
  var ways_from = List.filled(ranked.size + 1, 0.0)
  for i, partial in reverse ranked {
    ways_from[i] = ways_from[i + 1] + (partial.log_ways - log_unit).exp()
  }

  Ranking { sums: ranked.map(partial => partial.sum), ways_from, log_unit }
}
