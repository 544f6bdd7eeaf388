// The ways in which the pooled values could have been dealt into the two samples. If nothing
// changed, they're all equally likely.

import ./curves { Counts, Curves }
import ./probability { Probability }
import ./runs { Run }

// Up to this many interleavings, rounding errors stay below one interleaving's share.
const max_snapped_count = 1 << 32

pub data Interleavings {
  // The smaller sample always plays the part of `before`. Every statistic here is two-sided, so
  // that changes no probability, and it makes a swap of the samples round in just the same way.
  sizes: Counts,
  // How many values have been dealt at the end of each run of ties, where the curves are compared.
  stops: List<Int>,
}

pub fn Interleavings.new(curves: Curves) -> Interleavings {
  Interleavings {
    sizes: smaller_first(curves.sizes),
    stops: curves.steps.map(step => step.total()),
  }
}

pub fn Interleavings.untied(sizes: Counts) -> Interleavings {
  Interleavings { sizes: smaller_first(sizes), stops: List.filled_by(sizes.total(), i => i + 1) }
}

fn smaller_first(sizes: Counts) -> Counts {
  Counts { before: min(sizes.before, sizes.after), after: max(sizes.before, sizes.after) }
}

pub fn Interleavings.run_from_front(self, index: Int) -> Run {
  start = if index == 0 { 0 } else { @stops[index - 1] }
  Run { dealt: start, tied: @stops[index] - start }
}

pub fn Interleavings.run_from_back(self, index: Int) -> Run {
  Run { dealt: @sizes.total() - @stops[index], tied: @run_from_front(index).tied }
}

// The longest run, or the first that has `enough` values, which can save reading millions of stops.
pub fn Interleavings.longest_run(self, enough: Int = Int.max_value()) -> Run {
  var longest = Run { dealt: 0, tied: 0 }, dealt = 0
  for stop in @stops {
    if stop - dealt > longest.tied {
      longest = Run { dealt, tied: stop - dealt }
      if longest.tied >= enough { break }
    }

    dealt = stop
  }

  longest
}

// Returns the share of the interleavings that are extreme at one stop or more. At each stop, the
// counts that aren't extreme have to be next to each other.
pub fn Interleavings.share_reaching(self, is_extreme: pure fn(Counts) -> Bool) -> Probability {
  @share_when_dealt(is_extreme, (edit deal, run) => deal.advance_through(run))
}

// The same share, in a time that goes by the values outside this tie, however long it is. It rounds
// differently, so using it where `share_reaching` will do would change the last digits of answers.
pub fn Interleavings.share_reaching_around(
  self,
  tie: Run,
  is_extreme: pure fn(Counts) -> Bool,
) -> Probability {
  @share_when_dealt(is_extreme, (edit deal, run) => {
    if run == tie { deal.leap_over(run) } else { deal.advance_through(run) }
  })
}

fn Interleavings.share_when_dealt(
  self,
  is_extreme: pure fn(Counts) -> Bool,
  deal_run: pure fn(edit Deal, Run),
) -> Probability {
  var deal = Deal(@sizes), reached = 0.0
  for stop in @stops {
    run = Run { dealt: deal.dealt, tied: stop - deal.dealt }
    deal_run(edit deal, run)
    reached += deal.remove_extremes(is_extreme)
    if deal.low > deal.high { return @exact(1.0) }
  }

  // The divisor is 1 but for rounding, which could otherwise take the share above 1.
  @exact(reached / (reached + deal.shares[@sizes.before]))
}

// Rounds a share to a whole number of interleavings, if there are few enough. Otherwise 2 in 40
// could come out a hair above a significance level of 0.05.
pub fn Interleavings.exact(self, share: F64) -> Probability {
  count = @small_count() else return Probability { value: share, method: :exact }
  Probability { value: (share * F64(count)).round() / F64(count), method: :exact }
}

fn Interleavings.small_count(self) -> Int? {
  var count = 1
  for chosen in 1..=@sizes.before {
    count = count * (@sizes.after + chosen) / chosen
    if count > max_snapped_count { return none }
  }

  count
}

// All the interleavings at once, part of the way through. `shares[i]` is the share of them that
// have dealt i values to `before` and haven't been removed. It's zero outside `low..=high`. Shares
// are kept in place of counts, which would overflow a float at about a thousand values.
type Deal { sizes: Counts, dealt: Int = 0, low: Int = 0, high: Int = 0, shares: List<F64> }

fn Deal.new(sizes: Counts) -> Deal {
  var shares = List.filled(sizes.before + 1, 0.0)
  shares[0] = 1.0
  Deal { sizes, shares }
}

// Deals one more value, to each sample in proportion to the room that it has left.
fn Deal.advance(edit self) {
  per_place = 1.0 / F64(@sizes.total() - @dealt)
  @high = min(@high + 1, @sizes.before)

  // The room is counted in floats, which is exact, and saves converting it on every pass.
  var room_before = F64(@sizes.before - @low), room_after = F64(@sizes.after - (@dealt - @low))
  var carried = 0.0
  for before in @low..=@high {
    share = @shares[before] * per_place
    @shares[before] = carried + share * room_after
    carried = share * room_before
    room_before -= 1.0
    room_after += 1.0
  }

  @dealt += 1
  @low = max(@low, @dealt - @sizes.after)
}

// Deals the run that comes next a value at a time, which is the faster way for a short one.
fn Deal.advance_through(edit self, run: Run) {
  for _ in run.dealt..run.dealt + run.tied { @advance() }
}

// Deals the run that comes next all at once.
fn Deal.leap_over(edit self, run: Run) {
  var shares = List.filled(@shares.size, 0.0)
  for before in @low..=@high {
    (least, _) = run.outcomes(before, @sizes)
    for i, chance in run.chances(before, @sizes) { shares[least + i] += @shares[before] * chance }
  }

  @shares = shares
  @dealt += run.tied
  @low = run.outcomes(@low, @sizes).0
  @high = run.outcomes(@high, @sizes).1
}

// Returns the share that was removed.
fn Deal.remove_extremes(edit self, is_extreme: pure fn(Counts) -> Bool) -> F64 {
  var removed = 0.0
  while @low <= @high and is_extreme(Counts { before: @low, after: @dealt - @low }) {
    removed += replace(edit @shares[@low], 0.0)
    @low += 1
  }

  while @low <= @high and is_extreme(Counts { before: @high, after: @dealt - @high }) {
    removed += replace(edit @shares[@high], 0.0)
    @high -= 1
  }

  removed
}

pub proof fn a_swap_keeps_the_interleavings(forward: Curves, backward: Curves) {
  require forward.mirrors(backward)

  claim identical(Interleavings(forward), Interleavings(backward))
}
