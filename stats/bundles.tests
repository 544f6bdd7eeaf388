import random
import ./anderson_darling as ad
import ./halves
import ./interleavings { Interleavings }

// Whether the estimate for Anderson-Darling's terms, less its margin, is within 8% of the exact
// count, give or take the least that it can be.
fn is_near_exact(copies: [Int], size: Int, threshold: F64) -> Bool {
  sizes = Counts { before: size, after: copies.sum() - size }
  pool = Interleavings { sizes, stops: List.filled_by(copies.size, i => copies[..=i].sum()) }
  exact = halves.share_adding_up_to(pool, threshold, (seen, tied) => ad.term(sizes, seen, tied))
    else panic("there are few runs")

  all = List.filled_by(copies.size, i => pool.run_from_front(i))
  estimate =
    share_adding_up_to(all, sizes, threshold, (i, _, end) => ad.term(sizes, end, copies[i]))
  (estimate / margin).is_near(exact.value, 0.08 * exact.value + 1e-9)
}

test "the estimate is near the exact count, however the values tie" (seed: Int) {
  var rng = random.new(seed)
  copies = List.filled_by(7, _ => rng.between(3, [4, 12, 300][rng.below(3)]))
  size = rng.between(10, min(copies.sum() / 2, 30))
  expect is_near_exact(copies, size, 1.0 + 5.0 * rng.float())
}

test "strides keep the estimate near the exact count, whether or not one term is most of the sum" {
  set_time_limit(120s)
  copies: List<Int> = each([50_000, 50_000], [400, 400, 400, 400], [1, 60_000, 2, 40_000])
  expect is_near_exact(copies, copies.sum() / 2, each(2.0, 11.0))
}

test "a threshold that every deal reaches has a share of 1, and one that none does has the least" {
  sizes = Counts { before: 40, after: 60 }
  singles = List.filled_by(100, dealt => Run { dealt, tied: 1 })
  expect share_adding_up_to(singles, sizes, each(0.0, 100.0), (_, _, _) => 1.0) == 1.0
  expect share_adding_up_to(singles, sizes, 101.0, (_, _, _) => 1.0) == 1e-9
}

test "a run's outcomes have all the chance between them, however full a sample is" {
  (sizes, run) = (Counts { before: 1000, after: 1000 }, Run { dealt: 1000, tied: 500 })
  for before in 0..=1000 {
    outcomes = outcomes_of(run, Counts { before, after: 1000 - before }, sizes, 7)
    expect math.sum_of(outcomes, ((_, chance)) => chance).is_near(1.0, 1e-12)
  }
}

test "with no stride, a run's outcomes have the chances that an exact count gives them" {
  (sizes, run) = (Counts { before: 700, after: 1300 }, Run { dealt: 1000, tied: each(1, 30, 900) })
  before = each(0, 350, 700)
  (least, _) = run.outcomes(before, sizes)
  exact = run.chances(before, sizes)
  for (end, chance) in outcomes_of(run, Counts { before, after: 1000 - before }, sizes, 1) {
    expect (chance / exact[end.before - least]).is_near(1.0, 1e-9)
  }
}
