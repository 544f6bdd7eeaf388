type ModestSize = Int where 1 <= it <= 200
type Thousandths = Int where 0 <= it <= 1000

// The log of a binomial chance, from the textbook formula.
fn log_chance(count: Int, size: Int, percentile: F64) -> F64 {
  (k, n, p) = (F64(count), F64(size), percentile / 100.0)
  ways = (n + 1.0).ln_gamma() - (k + 1.0).ln_gamma() - (n - k + 1.0).ln_gamma()
  below = if count == 0 { 0.0 } else { k * p.ln() }
  above = if count == size { 0.0 } else { (n - k) * (1.0 - p).ln() }
  ways + below + above
}

// The chance of all the pairs that were left out, as a share of the level.
fn share_used(percentile: F64, size: Size, other: Size, log_level: F64) -> F64 {
  rows = Map.of(likely_pairs(percentile, size, other, log_level), row => (row.count, row))
  first = List.filled_by(size + 1, count => log_chance(count, size, percentile))
  second = List.filled_by(other + 1, count => log_chance(count, other, percentile))
  var used = 0.0
  for i, a in first {
    (least, most) = if rows.get(i) is some(row) { (row.least, row.most) } else { (0, -1) }
    for j, b in second {
      if not (least <= j <= most) { used += (a + b - log_level).exp() }
    }
  }

  used
}

test "the true pair is missed no more often than the level" (
  size: ModestSize,
  other: ModestSize,
  height: Thousandths,
) {
  for level in [1.0 - 1e-16, 0.5, 0.05, 1e-6] {
    expect share_used(F64(height) / 10.0, size, other, level.ln()) <= 1.0
  }
}

test "the smallest samples miss the true pair no more often than the level, at any percentile" {
  percentile = each(0.0, 1e-300, 1.0, 25.0, 50.0, 99.9, 100.0 - 1e-13, 100.0)
  expect share_used(percentile, each(1..6), each(1..6), each(0.5, 0.25, 0.05).ln()) <= 1.0
}

test "the true pair is missed no more often than a level that's too small for a float" {
  expect 0.1 < share_used(50.0, 1500, 1200, -750.0) <= 1.0
}

test "larger samples use nearly all of the level" {
  (size, other) = each((1000, 1000), (300, 5000))
  expect 0.9 < share_used(each(10.0, 50.0, 97.0), size, other, each(0.05, 0.001).ln()) <= 1.0
}

fn pairs_in(rows: [Row]) -> List<(Int, Int)> {
  rows.flat_map(row => List.filled_by(row.most - row.least + 1, i => (row.count, row.least + i)))
}

// Budgets for a rise and a fall at one percentile rely on this, to share one part of the level.
test "swapping the sizes reverses each pair" (
  size: ModestSize,
  other: ModestSize,
  height: Thousandths,
) {
  (percentile, log_level) = (F64(height) / 10.0, 0.05.ln())
  expect pairs_in(likely_pairs(percentile, size, other, log_level)).sorted()
    == pairs_in(likely_pairs(percentile, other, size, log_level)).map(((i, j)) => (j, i)).sorted()
}

test "the chances are still accurate among a million values" {
  logs = binomial_logs(1_000_000, 0.5, 495_000, 505_001)

  // Stirling's series gives the middle one as (1 - 1 / 4n) / sqrt(pi n / 2).
  expect (logs[5000].exp() / 0.00079788436133175).is_near(1.0, margin / 100.0)
}
