import ./helpers { binomial, curves_of, ramp }

test "a share of few interleavings is the float that's nearest to the true fraction" {
  size = each(1..200)
  interleavings = Interleavings(curves_of([-1.0], ramp(size)))
  is_first = interleavings.share_reaching(seen => seen.after == 0)
  expect is_first == Probability { value: 1.0 / F64(size + 1), method: :exact }
}

test "shares run from none to all, and no further" {
  interleavings = Interleavings(curves_of(ramp(each(1, 7, 300)), ramp(450, 0.5)))
  expect interleavings.share_reaching(_ => false).value == 0.0
  expect interleavings.share_reaching(seen => seen.total() == 400).value == 1.0
}

test "the 2,333,606,220 ways to deal 17 and 17 are few enough for the nearest float" {
  untied = Interleavings.untied(Counts { before: 17, after: 17 })
  dealt = each(1..=17)
  expect untied.share_reaching(seen => seen == Counts { before: dealt, after: 0 }).value
    == F64(binomial(34 - dealt, 17)) / 2_333_606_220.0
}

test "the first of the longest runs is found, unless an earlier one is enough" {
  interleavings = Interleavings { sizes: Counts { before: 5, after: 5 }, stops: [1, 3, 6, 7, 10] }
  expect interleavings.longest_run() == Run { dealt: 3, tied: 3 }
  expect interleavings.longest_run(enough: 4) == Run { dealt: 3, tied: 3 }
  expect interleavings.longest_run(enough: 2) == Run { dealt: 1, tied: 2 }
}
