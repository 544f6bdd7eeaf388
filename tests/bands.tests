// The shift curve and its band, as a caller sees them.

import random
import twosample { Movement, ShiftCurve, compare, shift_curve }
import /stats/helpers { ramp }

fn bands_at(curve: ShiftCurve, percentiles: [F64]) -> List<(F64, F64)> {
  percentiles.map(percentile => curve.at(percentile)).map(point => (point.low, point.high))
}

// The bands in these two tests come from a separate program, which counted deals in whole numbers.
test "the README's example gives what it shows" {
  before = ramp(1000, 1.0)
  found = compare(before, before.map(ms => if ms > 950.0 { 2.0 * ms } else { ms }), 0.05)
  expect found.verdict == :different and "{found.kolmogorov_smirnov.gap}" == "1/20"
  expect found.shift_curve.moved().map(point => (point.percentile, point.shift))
    == [(98.0, 980.0), (99.0, 990.0)]
  expect bands_at(found.shift_curve, [1.0, 50.0, 97.0, 98.0, 99.0])
    == [(-17.0, 22.0), (-83.0, 83.0), (-34.0, 1014.0), (922.0, 1015.0), (944.0, 1015.0)]
}

test "the band alone has known ends, when the spread has grown" {
  curve = shift_curve(ramp(60), ramp(90).map(value => value * value), 0.05)
  expect bands_at(curve, [25.0, 50.0, 75.0]) == [(22.0, 1835.0), (455.0, 4327.0), (1892.0, 6845.0)]
}

test "`at` can show a move between the points that `moved` lists" {
  before = ramp(3000, 1.0)
  found = compare(before, before.map(ms => if ms > 2970.0 { 2.0 * ms } else { ms }), 0.05)
  expect found.verdict == :different and found.shift_curve.moved().is_empty()

  point = found.shift_curve.at(99.75)
  expect (point.shift, point.low, point.high) == (2993.0, 2951.0, F64.infinity())
  expect point.movement == :up
}

test "a swap negates each shift, but needn't mirror the band" {
  (few, many) = (ramp(10, 901.0), ramp(1000, 1.0))
  (forward, backward) = (compare(few, many, 0.05), compare(many, few, 0.05))
  expect forward.probability == backward.probability
  expect forward.shift_curve.moved().map(point => (point.percentile, point.movement))
    == ramp(7, 44.0).map(percentile => (percentile, Movement.down))
  expect backward.shift_curve.moved().map(point => (point.percentile, point.movement))
    == ramp(43, 44.0).map(percentile => (percentile, Movement.up))

  (down, up) = (forward.shift_curve.at(50.0), backward.shift_curve.at(50.0))
  expect (down.shift, down.low, down.high) == (-405.0, -820.0, -41.0)
  expect (up.shift, up.low, up.high) == (405.0, 345.0, 465.0)
}

test "a 95% band misses at most 5% of the time, when three equal values follow a thousand" {
  set_time_limit(120s)
  percentiles = ramp(161, -8.0, 0.1).map(log_odds => 100.0 / (1.0 + log_odds.exp()))
  var rng = random.new(1), misses = 0
  for _ in 0..1000 {
    curve = shift_curve(List.filled_by(1000, _ => 100.0 * rng.float()), [0.0, 0.0, 0.0], 0.05)

    // Each true percentile of `before` is the percentile itself, and has moved to 0.
    points = percentiles.map(percentile => curve.at(percentile))
    if not points.all(point => point.low <= -point.percentile <= point.high) { misses += 1 }
  }

  expect misses <= 50
}
