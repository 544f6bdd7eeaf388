// The samples of a release check, and what they say of how long each request needed.

import ./bounds { Bounds }
import ./percentiles { rank_of, ranked }
import ./problem { Problem }
import ./sample { Sample, is_usable }
import ./timeout { TimedOut, Timeout, as_counted }

// The longest that a request could need and still finish. Infinity wouldn't do, since a request
// that finishes bounds the percentiles below it, however long it takes.
const longest_time = F64.max_value()

// A caller's timeout is applied here, once, and the check then goes by these alone.
pub type CappedSamples {
  pub readonly before: CappedSample,
  pub readonly after: CappedSample,
  // This is for the caller. It's none if there's no timeout.
  pub readonly timed_out: TimedOut?,
}

// The sample's last `timed_out` values are the requests that timed out, and each is the timeout. So
// a timeout that nothing reached leaves no trace here.
pub type CappedSample { pub readonly sample: Sample, pub readonly timed_out: Int }

pub fn CappedSamples.new(before: [F64], after: [F64], timeout: Timeout?) -> CappedSamples
    fails Problem {
  claim if succeeds {
    result.before.sample.has_percentiles_of(as_counted(before, timeout))
  }

  claim if succeeds {
    result.after.sample.has_percentiles_of(as_counted(after, timeout))
  }

  given = timeout else return CappedSamples {
    before: CappedSample { sample: Sample(before, :before), timed_out: 0 },
    after: CappedSample { sample: Sample(after, :after), timed_out: 0 },
    timed_out: none,
  }

  counts = given.count_in(before, after)
  CappedSamples {
    before: CappedSample { sample: Sample(given.cap(before), :before), timed_out: counts.before },
    after: CappedSample { sample: Sample(given.cap(after), :after), timed_out: counts.after },
    timed_out: counts,
  }
}

pub fn CappedSample.size(self) -> Size { @sample.values.size }

// A sample's times, supposing that each timed-out request needed one that's within `needed`.
pub type Times { capped: read CappedSample, needed: Bounds }

// All that's really known: each timed-out request needed the timeout, or any longer time.
pub fn CappedSample.as_known(self) -> Times {
  Times { capped: self, needed: Bounds { low: @largest(), high: F64.infinity() } }
}

// As if each had finished just at the timeout.
pub fn CappedSample.at_quickest(self) -> Times {
  Times { capped: self, needed: Bounds.exactly(@largest()) }
}

// As if each had finished, but as late as it could.
pub fn CappedSample.at_slowest(self) -> Times {
  Times { capped: self, needed: Bounds.exactly(longest_time) }
}

// This is the timeout, if any request timed out.
fn CappedSample.largest(self) -> F64 { @sample.values[@size() - 1] }

// A stretch of a sample, by ranks from 1. It may take in 0 or the rank after the last, and is then
// open at that end.
pub data Ranks { first: Int, last: Int }

pub fn Times.between(self, ranks: Ranks) -> Bounds {
  Bounds { low: @at_rank(ranks.first).low, high: @at_rank(ranks.last).high }
}

pub fn Times.at_percentile(self, percentile: F64) -> Bounds {
  @at_rank(rank_of(percentile, @capped.size()))
}

fn Times.at_rank(self, rank: Int) -> Bounds {
  has_timed_out = @capped.size() - @capped.timed_out < rank <= @capped.size()
  if has_timed_out { @needed } else { Bounds.exactly(ranked(@capped.sample, rank)) }
}
