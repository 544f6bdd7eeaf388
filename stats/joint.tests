import ./curves { Counts }
import ./helpers { binomial, curves_of, tie_patterns, tied_deals }
import ./kolmogorov_smirnov as ks

// Runs the three tests on each deal, and tries each of their least probabilities as the level.
fn matches_every_deal(copies: [Int], size: Int) -> Bool {
  deals = tied_deals(copies, size)
  found = deals.map(deal => {
    both = curves_of(deal.before, deal.after)
    unweighted = min(ks.run(both).probability.value, ad.run(both).probability.value)
    (min(unweighted, weighted_gap.run(both).probability.value), deal.ways)
  })

  interleavings = Interleavings(curves_of(deals[0].before, deals[0].after))
  found.all(((level, _)) => {
    significant =
      found.sum(((least, ways)) => if least <= level * (1.0 + 1e-12) { ways } else { 0 })
    share = share_significant(interleavings, level) else panic("there are few deals")
    (share * F64(binomial(copies.sum(), size)) / F64(significant)).is_near(1.0, 1e-12)
  })
}

test "the share is what running the tests on every deal gives, however seven values tie" {
  size = each(1..=6)
  for copies in tie_patterns(7) { expect matches_every_deal(copies, size) }
}

test "the share is what every deal gives in larger pools, where the tests disagree more" {
  set_time_limit(120s)
  expect matches_every_deal(List.filled(10, 1), 5)
  expect matches_every_deal([1, 3, 5, 3, 2], 6)
  expect matches_every_deal([2, 3, 1, 57, 4, 29], 8)
}

test "any 14 values can be listed, however they tie" (is_stop: [Bool; 13]) {
  stops = List.filled_by(13, i => i + 1).filter(stop => is_stop[stop - 1]) + [14]
  for before in 1..=7 {
    expect can_list(Interleavings { sizes: Counts { before, after: 14 - before }, stops })
  }
}

expect share_significant(Interleavings.untied(Counts { before: 7, after: 7 }), 1.0) == 1.0
expect share_significant(Interleavings.untied(Counts { before: 7, after: 8 }), 1.0) is none

test "with two values and equal sizes the tests are one test, however many interleavings there are" {
  zeros = each(4010, 4035, 4036, 4070, 4200)
  both = curves_of(
    List.filled(zeros, 0.0) + List.filled(8000 - zeros, 1.0),
    List.filled(8000 - zeros, 0.0) + List.filled(zeros, 1.0),
  )

  level = ks.run(both).probability.value
  share = share_significant(Interleavings(both), level)
  expect share is some(found) and (found / level).is_near(1.0, 1e-9)
}
