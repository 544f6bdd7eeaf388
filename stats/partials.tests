import math
import ./helpers { SmallSample, binomial, curves_of, floats }
import ./interleavings { Interleavings }

test "a tally foresees each list's size, and the last list has every interleaving" (
  a: SmallSample,
  b: SmallSample,
) {
  interleavings = Interleavings(curves_of(floats(a), floats(b)))
  sizes = interleavings.sizes
  var tally = Tally.undealt(), partials = undealt(0)
  for index in 0..interleavings.stops.size {
    run = interleavings.run_from_front(index)
    partials = extended(partials, run, sizes)
    expect tally.size_when_extended(run, sizes) == partials.size
    tally = tally.extended(run, sizes)
  }

  ways = F64(binomial(a.size + b.size, a.size))
  expect math.sum_of(partials, partial => partial.log_ways.exp()).is_near(ways, 1e-9)
  expect log_all_ways(sizes).exp().is_near(ways, 1e-9)
}
