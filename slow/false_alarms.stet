// Measures false alarms where a probability is approximate, at levels from 0.1 down to one in a
// million, and prints the worst for each kind of pool. README.md quotes it. Exits with 1 if they're
// too many from `compare`, or from `anderson_darling` beside a large tie.

import cores
import math
import random
import twosample { Probability }
import /model/rare_deals { Dealer, Pool, Ranked, Tool, any_size, pool_around, ranked }

const levels = [0.1, 0.05, 0.01, 0.001, 1e-4, 1e-5, 1e-6]
const draws_per_pool = 300_000

table Kind                 | pools: Size | has_large_tie: Bool {
  few_outside_a_large_tie  | 100         | true
  many_outside_a_large_tie | 30          | true
  huge_tie                 | 20          | true
  small_tie_near_an_end    | 30          | false
  small_ties               | 30          | false
  untied                   | 30          | false
}

fn pool_of(kind: Kind, seed: Int) -> Pool {
  var rng = random.stream(Int(kind), seed)
  (few, many) = (rng.between(40, 100), any_size(edit rng, 100, 2000))
  match kind {
    :few_outside_a_large_tie => pool_around(edit rng, any_size(edit rng, 20, 4900), few)
    :many_outside_a_large_tie => pool_around(edit rng, any_size(edit rng, 20, 5000), many)
    :huge_tie => pool_around(edit rng, any_size(edit rng, 20_000, 200_000), many)
    :small_tie_near_an_end => {
      size = any_size(edit rng, 2, many / 2)
      var copies = List.filled(many, 1)
      copies.insert(rng.below(3), max(3, (size - 1) / 100))
      if rng.chance(0.5) { copies.reverse() }
      Pool { copies, size }
    }
    :small_ties => Pool {
      copies: List.filled_by(many / 2, _ => rng.between(1, 3)),
      size: any_size(edit rng, 2, many / 2),
    }
    :untied => Pool { copies: List.filled(many, 1), size: any_size(edit rng, 2, many / 2) }
  }
}

fn probability_of(dealer: Dealer, number: Int, tool: Tool) -> Probability {
  (before, after) = dealer.samples(number)
  match tool {
    :kolmogorov_smirnov => twosample.kolmogorov_smirnov(before, after).probability
    :anderson_darling => twosample.anderson_darling(before, after).probability
    :weighted_gap => twosample.compare(before, after, 0.05).weighted_gap.probability
  }
}

// The draws that are significant. They come first, so it takes few calls to find them all.
fn significant(dealer: Dealer, ranks: [Ranked], tool: Tool, level: F64) -> List<Int> {
  count = ranks.partition_point(rank => probability_of(dealer, rank.number, tool).value <= level)
  ranks[..count].map(rank => rank.number)
}

// False alarms, as multiples of what the level allows.
data Alarms { alone: F64, compared: F64 }

// One heavy draw can inflate a rare share, so a pool that comes near a limit gets many more.
fn measure(pool: Pool) -> List<Alarms> {
  found = alarms_at_each_level(pool, draws_per_pool)
  if found.all(alarms => alarms.alone < 1.1 and alarms.compared < 0.95) { return found }
  alarms_at_each_level(pool, 10 * draws_per_pool)
}

fn alarms_at_each_level(pool: Pool, wanted: Int) -> List<Alarms> {
  dealer = Dealer(pool)
  draws = Tool.all.map(tool => dealer.draws(wanted, tool))
  ranks = draws.map(each => ranked(each))
  levels.map(level => {
    // With this many deals, the verdict takes one test at a third of the level. Whether a test has
    // a say depends only on the pool and the level, so its least extreme alarm speaks for the rest.
    var different = Set<Int>()
    for tool in Tool.all {
      numbers = significant(dealer, ranks[Int(tool)], tool, level / 3.0)
      (before, after) = dealer.samples(numbers.last() else continue)
      if twosample.compare(before, after, level).verdict == :different { different.extend(numbers) }
    }

    alone = significant(dealer, ranks[Int(Tool.anderson_darling)], :anderson_darling, level)
    Alarms {
      alone: math.sum_of(alone, number => draws[0][number].weight) / level,
      compared: math.sum_of(different.keys(), number => draws[0][number].weight) / level,
    }
  })
}

fn print_row(title: Str, cells: [Text]) {
  Console.print(title.pad_end(26) + cells.map(cell => cell.pad_start(9)).join(""))
}

fn worst_at_each_level(found: [List<Alarms>], part: pure fn(Alarms) -> F64) -> List<F64> {
  List.filled_by(
    levels.size,
    i => found.map(pool => part(pool[i])).max() else panic("there are pools"),
  )
}

fn main() -> u8 {
  var code: u8 = 0
  for kind in Kind.all {
    pools = List.filled_by(kind.pools, seed => pool_of(kind, seed))
    found = cores.map(pools, pool => measure(pool) catch _ { panic("the samples are usable") })

    alone = worst_at_each_level(found, alarms => alarms.alone)
    compared = worst_at_each_level(found, alarms => alarms.compared)

    print_row(kind.name, levels.map(level => "{level}"))
    print_row("  anderson_darling", alone.map(worst => worst.to_fixed(2)))
    print_row("  compare", compared.map(worst => worst.to_fixed(2)))
    _ = Stdout.flush()
    if compared.any(worst => worst > 1.0) { code = 1 }
    if kind.has_large_tie and alone.any(worst => 0.8 * worst > 1.0) { code = 1 }
  }

  code
}
