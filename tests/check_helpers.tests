// Ways to read a release check, for the tests in this folder. Samples come from
// stats/helpers.tests.

import twosample { Assessment, Outcome, ReleaseCheck }

pub const endless = F64.infinity()

// Requests that never finished.
pub fn hung(count: Size) -> List<F64> { List.filled(count, endless) }

pub fn outcomes(check: ReleaseCheck) -> List<Outcome> {
  check.assessments.map(found => found.outcome)
}

// Each range, with the excess that it holds and the outcome that it gives.
pub fn ranges(check: ReleaseCheck) -> List<(F64, F64, F64, Outcome)> {
  check.assessments.map(found => (found.low, found.excess, found.high, found.outcome))
}

pub fn figures(found: Assessment) -> (F64, F64, F64, F64) {
  (found.before, found.after, found.allowance, found.excess)
}

pub fn rounded_ends(found: Assessment) -> (F64, F64) {
  (found.low.round_to(6), found.high.round_to(6))
}

pub const too_few = "There are too few values to tell."
pub const too_many = "Too many requests timed out to tell."
pub const no_use = "A longer timeout wouldn't settle it."

// What the report says after each budget's figures.
pub fn reasons(check: ReleaseCheck) -> List<Text> {
  check.report().lines().last_items(check.assessments.size).map(line => {
    (_, rest) = line.cut_last(')')
    Text((rest else panic("a budget's line has its range")).trim_prefix(".").trim())
  })
}
