// Measures true shares down to one in a million and beyond, by drawing deals. Rare ones are drawn
// far too often, and weighed down to make up for it. This shares no code with the package.

import math
import random

// A pool has `copies[i]` copies of each value i, and `before` gets `size` of them all.
pub data Pool { copies: List<Int>, size: Int }

pub type Tool = kolmogorov_smirnov | anderson_darling | weighted_gap

// A drawn deal. `Dealer.samples` makes it again from its `number`, and `weight` is the share of all
// the deals that it stands for.
pub data Draw { number: Int, weight: F64, statistic: F64 }

// `share` of all the deals are at least as extreme as this one, with a standard error of `error`.
pub data Ranked { number: Int, share: F64, error: F64 }

// A place to cut the pool, after `runs` runs that hold `values` values. A deal that's steered here
// gives `before` `least + i` of those with a chance of `chances[i]`, which is `boosts[i]` times the
// true one.
data Cut { runs: Int, values: Int, least: Int, chances: List<F64>, boosts: List<F64> }

pub type Dealer { pool: Pool, cuts: List<Cut> }

pub fn Dealer.new(pool: Pool) -> Dealer {
  total = pool.copies.sum()
  var cuts = List<Cut>(), values = 0, last_odds = 0.0
  for i, tied in pool.copies[..pool.copies.size - 1] {
    values += tied
    odds = F64(values) / F64(total - values)
    if odds < 1.5 * last_odds and 20 * pool.copies[i + 1] < total { continue }
    cuts.push(Cut(pool, i + 1, values))
    last_odds = odds
  }

  Dealer { pool, cuts }
}

fn Cut.new(pool: Pool, runs: Int, values: Int) -> Cut {
  (least, shares) = hypergeometric(pool.copies.sum(), pool.size, values)
  flattened = shares.map(share => share.pow(0.1))
  sum = math.sum(flattened)
  chances = flattened.map(chance => chance / sum)
  Cut {
    runs,
    values,
    least,
    chances,
    boosts: List.filled_by(shares.size, i => chances[i] / shares[i]),
  }
}

// The chance of drawing each number of marked values, from the least that isn't negligible.
fn hypergeometric(total: Int, marked: Int, drawn: Int) -> (Int, List<F64>) {
  spare = total - marked - drawn
  var least = (drawn + 1) * (marked + 1) / (total + 2), ways: List<F64> = [1.0]
  while least > max(0, -spare) and ways[ways.size - 1] > 1e-14 {
    ways.push(
      ways[ways.size - 1] * F64(least * (spare + least))
        / F64((marked - least + 1) * (drawn - least + 1))
    )
    least -= 1
  }

  var k = least + ways.size - 1
  ways.reverse()
  while k < min(marked, drawn) and ways[ways.size - 1] > 1e-14 {
    ways.push(
      ways[ways.size - 1] * F64((marked - k) * (drawn - k)) / F64((k + 1) * (spare + k + 1))
    )
    k += 1
  }

  sum = math.sum(ways)
  (least, ways.map(count => count / sum))
}

// How many copies of each value this deal gives to `before`.
fn Dealer.deal(self, number: Int) -> List<Int> {
  var rng = random.stream(1, number)
  cut = @cuts[number % @cuts.size]
  below = cut.least + (rng.weighted(cut.chances) else panic("the chances add up to 1"))
  share_out(edit rng, @pool.copies[..cut.runs], below)
    + share_out(edit rng, @pool.copies[cut.runs..], @pool.size - below)
}

fn share_out(edit rng: random.Rng, copies: [Int], size: Int) -> List<Int> {
  var left = copies.sum(), room = size, deal = List.filled(copies.size, 0)
  for i, tied in copies {
    if tied > 100 {
      (least, chances) = hypergeometric(left, room, tied)
      deal[i] = least + (rng.weighted(chances) else panic("the chances add up to 1"))
    } else {
      for dealt in 0..tied { deal[i] += Int(rng.below(left - dealt) < room - deal[i]) }
    }

    left -= tied
    room -= deal[i]
  }

  deal
}

pub fn Dealer.samples(self, number: Int) -> (List<F64>, List<F64>) {
  var before = List<F64>(), after = List<F64>()
  for value, taken in @deal(number) {
    before.grow_by(taken, F64(value))
    after.grow_by(@pool.copies[value] - taken, F64(value))
  }

  (before, after)
}

// Draws about this many deals, which are the same ones for every tool.
pub fn Dealer.draws(self, wanted: Int, tool: Tool = :anderson_darling) -> List<Draw> {
  count = wanted.round_up(@cuts.size)
  List.filled_by(count, number => {
    deal = @deal(number)
    weight = 1.0 / (@boost(deal) * F64(count))
    Draw { number, weight, statistic: statistic_of(@pool, deal, tool) }
  })
}

// How many times too often this deal is drawn.
fn Dealer.boost(self, deal: [Int]) -> F64 {
  var sum = 0.0, below = 0, runs = 0
  for cut in @cuts {
    below += deal[runs..cut.runs].sum()
    runs = cut.runs
    sum += cut.boosts.get(below - cut.least) else 0.0
  }

  sum / F64(@cuts.size)
}

// A number that puts the deals in the same order as the tool's statistic does.
fn statistic_of(pool: Pool, deal: [Int], tool: Tool) -> F64 {
  (total, size) = (F64(pool.copies.sum()), F64(pool.size))
  var statistic = 0.0, seen = 0.0, taken = 0.0
  for i, tied in pool.copies[..deal.size - 1] {
    seen += F64(tied)
    taken += F64(deal[i])
    gap = total * taken - size * seen
    statistic = match tool {
      :kolmogorov_smirnov => max(statistic, gap.abs())
      :anderson_darling => statistic + F64(tied) * gap * gap / (seen * (total - seen))
      :weighted_gap => {
        apart = log_likelihood(taken, seen) + log_likelihood(size - taken, total - seen)
        max(statistic, apart - log_likelihood(size, total))
      }
    }
  }

  statistic
}

fn log_likelihood(hits: F64, tries: F64) -> F64 {
  if hits == 0.0 or hits == tries { return 0.0 }
  hits * (hits / tries).ln() + (tries - hits) * (-hits / tries).log1p()
}

// The draws from the most extreme to the least.
pub fn ranked(draws: [Draw]) -> List<Ranked> {
  sorted = draws.sorted_by(draw => -draw.statistic)
  var ranks = List<Ranked>(), share = 0.0, variance = 0.0, counted = 0
  for draw in sorted {
    while sorted.get(counted) is some(next) and next.statistic >= draw.statistic * (1.0 - 1e-12) {
      share += next.weight
      variance += next.weight.powi(2)
      counted += 1
    }

    ranks.push(Ranked { number: draw.number, share, error: variance.sqrt() })
  }

  ranks
}

// The least extreme of these whose share is under the level, if there is one.
pub fn last_under(ranks: [Ranked], level: F64) -> Ranked? {
  ranks.get(ranks.partition_point(rank => rank.share < level) - 1)
}

// A whole number from `low` to `high`, with each order of magnitude as likely as the next.
pub fn any_size(edit rng: random.Rng, low: Int, high: Int) -> Int {
  Int(F64(low) * (F64(high + 1) / F64(low)).pow(rng.float()))
}

// A pool with one tie, which is at an end, near an end or anywhere, and this many other values. In
// some pools those tie among themselves.
pub fn pool_around(edit rng: random.Rng, tied: Int, others: Int) -> Pool {
  longest = [1, 1, 3, max(others / 4, 1)][rng.below(4)]
  var copies = List<Int>(), left = others
  while left > 0 {
    copies.push(min(any_size(edit rng, 1, longest), left))
    left -= copies[copies.size - 1]
  }

  copies.insert(
    [0, 1, any_size(edit rng, 1, copies.size), rng.below(copies.size)][rng.below(4)],
    tied,
  )
  if rng.chance(0.5) { copies.reverse() }
  half = (tied + others) / 2
  Pool { copies, size: if rng.chance(0.15) { half } else { any_size(edit rng, 1, half) } }
}
