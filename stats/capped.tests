const endless = F64.infinity()

// The bounds on each gap around 3, 7 and two requests that timed out at 10, from the lowest up.
fn gaps(times: Times) -> List<(F64, F64)> {
  List
    .filled_by(5, rank => times.between(Ranks { first: rank, last: rank + 1 }))
    .map(gap => (gap.low, gap.high))
}

test "only the timed-out requests take the time that's supposed, and both ends stay open" {
  capped = CappedSamples([endless, 7.0, 10.0, 3.0], [1.0], Timeout(10.0)).before
  finished: List<(F64, F64)> = [(-endless, 3.0), (3.0, 7.0)]
  longest = F64.max_value()
  expect gaps(capped.as_known()) == finished + [(7.0, endless), (10.0, endless), (10.0, endless)]
  expect gaps(capped.at_quickest()) == finished + [(7.0, 10.0), (10.0, 10.0), (10.0, endless)]
  expect gaps(capped.at_slowest())
    == finished + [(7.0, longest), (longest, longest), (longest, endless)]
}

test "a sample in which nothing timed out is known exactly, whatever the other has" {
  capped = CappedSamples([endless], [9.0, 1.0], Timeout(10.0)).after
  for times in [capped.as_known(), capped.at_quickest(), capped.at_slowest()] {
    expect times.at_percentile(100.0) == Bounds.exactly(9.0)
  }
}
