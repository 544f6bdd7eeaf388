import ./curves { Counts }

fn exact(value: F64) -> Probability { Probability { value, method: :exact } }

// Combines the probabilities of samples that have too many deals to list.
fn uncounted(largest: Probability, summed: Probability, weighted: Probability) -> F64 {
  combined_probability(
    Interleavings.untied(Counts { before: 15, after: 15 }),
    largest,
    summed,
    weighted,
  )
}

test "where the deals can't be listed, it takes one test at a third of the level" {
  chances = [0.0, 1.0 / 64.0, 1.1 / 64.0, 2.0 / 64.0, 2.1 / 64.0, 3.0 / 64.0, 3.1 / 64.0, 1.0]
  for a in chances {
    for b in chances {
      for c in chances {
        verdict = decide(uncounted(exact(a), exact(b), exact(c)), 3.0 / 64.0)
        expect (verdict == :different) == [a, b, c].any(chance => chance <= 1.0 / 64.0)
      }
    }
  }
}

test "one test at the deciding level settles the verdict, whichever way a third rounds" {
  for thousandths in 1..1000 {
    significance = F64(thousandths) / 1000.0
    level = deciding_level(significance)
    expect level.is_near(significance / 3.0, 1e-16)
    expect decide(uncounted(exact(1.0), exact(1.0), exact(level)), significance) == :different
  }
}

// Equal samples, whose pool has one tie, of the values from `start` up to `end`.
fn with_a_tie(size: Size, start: Int, end: Int) -> Interleavings {
  Interleavings {
    sizes: Counts { before: size, after: size },
    stops: List.filled_by(2 * size, i => i + 1).filter(stop => stop <= start or stop >= end),
  }
}

const rough = Probability { value: 1e-9, method: :approximate }

test "an approximate Anderson-Darling has its full say with no ties, or beside a large one" {
  expect uncounted(exact(1.0), rough, exact(1.0)) == 3.0 * 1e-9
  (size, start, end) = each(
    (1000, 0, 1000),
    (1000, 0, 1500),
    (1000, 500, 1000),
    (1000, 500, 1500),
    (50, 0, 96),
    (50, 4, 100),
    (50, 65, 98),
  )
  tied = with_a_tie(size, start, end)
  expect combined_probability(tied, exact(1.0), rough, exact(1.0)) == 3.0 * 1e-9
}

test "a small tie limits an approximate Anderson-Darling less, the more values lie beyond it" {
  (start, end, limit) = each(
    (0, 3, 3.0 / 1999.0),
    (0, 9, 4.0 / 1999.0),
    (991, 1000, 1.621e-7),
    (1991, 2000, 4.0 / 1991.0),
  )
  tied = with_a_tie(1000, start, end)
  expect (combined_probability(tied, exact(1.0), rough, exact(1.0)) / limit).is_near(1.0, 0.001)
}

test "a small tie just under the top limits an approximate Anderson-Darling, and no other test" {
  tied = with_a_tie(50, 95, 98)
  expect combined_probability(tied, exact(1.0), rough, exact(1.0)) == 3.0 / 99.0
  expect combined_probability(tied, exact(1.0), exact(1e-9), exact(1.0)) == 3.0 * 1e-9
  expect combined_probability(tied, rough, rough, exact(1.0)) == 3.0 * 1e-9
  expect combined_probability(tied, exact(1.0), rough, rough) == 3.0 * 1e-9
}

test "the deals aren't counted for a probability that didn't come from counting them" {
  few = Interleavings.untied(Counts { before: 4, after: 4 })
  apart = exact(2.0 / 70.0)
  expect combined_probability(few, apart, apart, apart) == apart.value
  expect combined_probability(few, apart, apart, Probability { ..apart, method: :approximate })
    == 3.0 * apart.value
}
