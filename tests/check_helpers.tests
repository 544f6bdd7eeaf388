// Release checks that several files in this folder make, and ways to read one.

import twosample { Assessment, Budget, Outcome, ReleaseCheck, Timeout, check_release }
import /stats/helpers { ramp }

pub const endless = F64.infinity()

// Requests that never finished.
pub fn hung(count: Size) -> List<F64> { List.filled(count, endless) }

pub fn median_up_by_100(amount: F64) -> ReleaseCheck {
  check_release(ramp(1000, 1.0), ramp(1000, 101.0), 0.05, [Budget { percentile: 50.0, amount }])
}

pub const median_by_a_fifth: List<Budget> = [Budget { percentile: 50.0, percentage: 20.0 }]

// Checks 1 to 1000 against the same with these values added.
pub fn with_more_after(more: [F64], timeout: Timeout?) -> ReleaseCheck {
  check_release(ramp(1000, 1.0), ramp(1000, 1.0) + more, 0.05, median_by_a_fifth, timeout)
}

pub fn outcomes(check: ReleaseCheck) -> List<Outcome> {
  check.assessments.map(found => found.outcome)
}

// Each range, with the excess that it holds and the outcome that it gives.
pub fn ranges(check: ReleaseCheck) -> List<(F64, F64, F64, Outcome)> {
  check.assessments.map(found => (found.low, found.excess, found.high, found.outcome))
}

pub fn figures(found: Assessment) -> (F64, F64, F64, F64) {
  (found.before, found.after, found.allowance, found.excess)
}

pub fn rounded_ends(found: Assessment) -> (F64, F64) {
  (found.low.round_to(6), found.high.round_to(6))
}

pub const too_few = "There are too few values to tell."
pub const too_many = "Too many requests timed out to tell."
pub const no_use = "A longer timeout wouldn't settle it."

// What the report says after each budget's figures.
pub fn reasons(check: ReleaseCheck) -> List<Text> {
  check.report().lines().last_items(check.assessments.size).map(line => {
    (_, rest) = line.cut_last(')')
    Text((rest else panic("a budget's line has its range")).trim_prefix(".").trim())
  })
}
