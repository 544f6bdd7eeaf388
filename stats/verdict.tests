import ./curves { Counts }

fn exact(value: F64) -> Probability { Probability { value, method: :exact } }

// Combines the probabilities of samples that have too many deals to list.
fn uncounted(largest: Probability, summed: Probability, weighted: Probability) -> F64 {
  combined_probability(
    Interleavings.untied(Counts { before: 15, after: 15 }),
    largest,
    summed,
    weighted,
  )
}

test "where the deals can't be listed, it takes one test at a third of the level" {
  chances = [0.0, 1.0 / 64.0, 1.1 / 64.0, 2.0 / 64.0, 2.1 / 64.0, 3.0 / 64.0, 3.1 / 64.0, 1.0]
  for a in chances {
    for b in chances {
      for c in chances {
        verdict = decide(uncounted(exact(a), exact(b), exact(c)), 3.0 / 64.0)
        expect (verdict == :different) == [a, b, c].any(chance => chance <= 1.0 / 64.0)
      }
    }
  }
}

test "one test at the deciding level settles the verdict, whichever way a third rounds" {
  for thousandths in 1..1000 {
    significance = F64(thousandths) / 1000.0
    level = deciding_level(significance)
    expect level.is_near(significance / 3.0, 1e-16)
    expect decide(uncounted(exact(1.0), exact(1.0), exact(level)), significance) == :different
  }
}

test "an approximate Anderson-Darling has no say at levels below the largest tie's share" {
  rough = Probability { value: 1e-9, method: :approximate }
  expect uncounted(exact(1.0), rough, exact(1.0)) == 3.0 * 1e-9

  // A quarter of the values tie, at the bottom, in the middle or at the top.
  start = each(0, 30, 75)
  tied = Interleavings {
    sizes: Counts { before: 50, after: 50 },
    stops: List.filled_by(100, i => i + 1).filter(stop => stop <= start or stop >= start + 25),
  }

  expect combined_probability(tied, exact(1.0), rough, exact(1.0)) == 0.25
  expect combined_probability(tied, exact(1.0), exact(1e-9), exact(1.0)) == 3.0 * 1e-9
  expect combined_probability(tied, rough, rough, exact(1.0)) == 3.0 * 1e-9
  expect combined_probability(tied, exact(1.0), rough, rough) == 3.0 * 1e-9
}

test "the deals aren't counted for a probability that didn't come from counting them" {
  few = Interleavings.untied(Counts { before: 4, after: 4 })
  apart = exact(2.0 / 70.0)
  expect combined_probability(few, apart, apart, apart) == apart.value
  expect combined_probability(few, apart, apart, Probability { ..apart, method: :approximate })
    == 3.0 * apart.value
}
