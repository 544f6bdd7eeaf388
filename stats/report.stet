// Puts a release check's results into words, for a build log.

part of release

const shown_digits = 6

// A line for the verdict, one for any timeout and one for each budget, with no newline at the end.
pub fn ReleaseCheck.report(self) -> Text {
  var lines: List<Text> = ["Release check: {@verdict}, at a significance level of {@significance}."]
  if @timed_out is some(counts) { lines.push(timeout_line(counts)) }
  (lines + @assessments.map(report_line)).join("\n")
}

fn timeout_line(counts: TimedOut) -> Text {
  "Timed out at {counts.timeout.limit}: {counts.before} before and {counts.after} after."
}

fn report_line(found: Assessment) -> Text {
  percentage = if found.shift_percentage is some(share) { ", {signed(share)}%" } else { "" }
  var sentences: List<Text> = [
    "{found.outcome}: percentile {found.budget.percentile} {limit_of(found.budget)}.",
    "It went from {figure(found.before)} to {figure(found.after)}",
    "({signed(found.shift)}{percentage}).",
    "Less the allowance of {figure(found.allowance)}, that's an excess of {figure(found.excess)}",
    "(the true excess is from {figure(found.low)} to {figure(found.high)}).",
  ]

  if found.outcome == :unclear {
    if found.has_too_few_values { sentences.push("There are too few values to tell.") }
    if found.has_too_many_timeouts {
      sentences.push("Too many requests timed out to tell.")
    } else if found.is_widened_by_timeouts {
      sentences.push("A longer timeout wouldn't settle it.")
    }
  }

  sentences.join(" ")
}

fn limit_of(budget: Budget) -> Text {
  Budget { direction, amount, percentage, .. } = budget
  match (amount > 0.0, percentage > 0.0) {
    (false, false) => "may not {direction}"
    (true, false) => "may {direction} by {amount}"
    (false, true) => "may {direction} by {percentage}%"
    (true, true) => "may {direction} by the larger of {amount} and {percentage}%"
  }
}

fn signed(value: F64) -> Text {
  if value > 0.0 { "+{figure(value)}" } else { figure(value) }
}

// Rounds off a long fraction. It goes by significant digits, so a tiny excess isn't shown as 0.
fn figure(value: F64) -> Text {
  (digits, exponent) = value.decimal_digits() else return "{value}"
  dropped = min("{digits.abs()}".size - shown_digits, -exponent)
  if dropped <= 0 { return "{value}" }

  unit = 10.pow(dropped)
  kept = digits.sign() * ((digits.abs() + unit / 2) / unit)
  "{F64.from_decimal(kept, exponent + dropped)}"
}
