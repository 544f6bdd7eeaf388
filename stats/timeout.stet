// The time at which a load test gives up on a request.

pub type Timeout { pub readonly limit: F64 }
  claim @limit.is_finite() and @limit > 0.0

// This isn't a case of `Problem`, since callers may have a match that lists all of those.
pub data BadTimeout { limit: F64 }

pub BadTimeout is Shown {
  fn text(self) -> Text { "the timeout {@limit} isn't finite and above zero" }
}

// `limit` is in the samples' own unit. A value at or above it is a request that timed out.
pub fn Timeout.new(limit: F64) -> Timeout fails BadTimeout {
  claim succeeds == (limit.is_finite() and limit > 0.0)
  claim if succeeds { identical(result.limit, limit) }
  claim if fails refusal { identical(refusal.limit, limit) }

  if not limit.is_finite() or limit <= 0.0 { fail BadTimeout { limit } }
  Timeout { limit }
}

pub fn Timeout.is_reached_by(self, value: F64) -> Bool { value >= @limit }

// Has each request that timed out take the timeout. A NaN stays, for the sample to refuse.
pub fn Timeout.cap(self, values: [F64]) -> List<F64> {
  values.map(value => if @is_reached_by(value) { @limit } else { value })
}

// How many requests timed out in each sample.
pub data TimedOut { timeout: Timeout, before: Int, after: Int }

pub fn Timeout.count_in(self, before: [F64], after: [F64]) -> TimedOut {
  TimedOut {
    timeout: self,
    before: before.count(value => @is_reached_by(value)),
    after: after.count(value => @is_reached_by(value)),
  }
}

// A caller's list as a release check takes it.
pub spec fn as_counted(values: [F64], timeout: Timeout?) -> [F64] {
  if timeout is some(given) {
    values.map(value => if value >= given.limit { given.limit } else { value })
  } else {
    values
  }
}
