// The verdict of `compare`, and how it fits together with its parts.

import random
import twosample {
  Comparison, Probability, anderson_darling, compare, kolmogorov_smirnov, shift_curve,
}
import /stats/helpers { SmallSample, floats, ramp }

fn response_times(edit rng: random.Rng, size: Size) -> List<F64> {
  List.filled_by(size, _ => 100.0 * (0.3 * rng.normal()).exp())
}

fn probabilities_of(found: Comparison) -> List<Probability> {
  [
    found.kolmogorov_smirnov.probability,
    found.anderson_darling.probability,
    found.weighted_gap.probability,
  ]
}

test "4 and 4 that don't overlap differ at 0.05, since 2 deals in 70 do that" {
  found = compare([3.0, 1.0, 4.0, 2.0], [8.0, 5.0, 7.0, 6.0], 0.05)
  expect found.verdict == :different and found.probability == 2.0 / 70.0
  expect probabilities_of(found).all(p => p == Probability { value: 2.0 / 70.0, method: :exact })
}

test "a probability equal to the level is significant" {
  expect compare([-1.0], ramp(39), 0.05).verdict == :different
  expect compare([-1.0], ramp(38), 0.05).verdict == :no_difference_found
}

test "when only the slowest responses get worse, only the highest percentiles move" {
  var rng = random.new(1)
  before = response_times(edit rng, 5000)
  after = response_times(edit rng, 5000).map(time => if time > 185.0 { 3.0 * time } else { time })
  found = compare(before, after, 0.05)
  expect found.verdict == :different and found.kolmogorov_smirnov.probability.value > 0.05
  expect found.shift_curve.at(99.5).movement == :up
  expect found.shift_curve.moved().any(point => point.percentile == 99.5)
  expect found.shift_curve.moved().all(point => point.percentile >= 98.0)
}

test "a sample doesn't differ from itself" {
  values = ramp(each(1, 2, 60), 5.0, each(0.0, 1.0))
  found = compare(values, values, each(5e-324, 0.05, 1.0 - 1e-16))
  expect found.verdict == :no_difference_found and found.probability == 1.0
  expect found.shift_curve.points().all(point => point.shift == 0.0 and point.movement == :unclear)
}

test "a shift keeps its direction at both ends of the floats" {
  size = each(F64.max_value(), 5e-324)
  found = compare(List.filled(30, -size), List.filled(30, size), 0.05)
  expect found.verdict == :different and found.shift_curve.at(50.0).movement == :up
}

test "the parts give alone what they give together" (a: SmallSample, b: SmallSample) {
  (before, after) = (floats(a), floats(b))
  found = compare(before, after, 0.75)
  expect found.kolmogorov_smirnov == kolmogorov_smirnov(before, after)
  expect found.anderson_darling == anderson_darling(before, after)
  expect found.shift_curve.points() == shift_curve(before, after, 0.25).points()
}

test "swapping the samples changes no probability" (seed: Int, size: u8, other: u8, added: u8) {
  set_time_limit(120s)
  var rng = random.new(seed)
  before = response_times(edit rng, Int(size) + 1).map(time => (time / 20.0).round())
  after = response_times(edit rng, Int(other) + 1).map(time => ((time + F64(added)) / 20.0).round())
  (forward, backward) = (compare(before, after, 0.05), compare(after, before, 0.05))
  expect probabilities_of(forward) == probabilities_of(backward)
  expect forward.kolmogorov_smirnov == backward.kolmogorov_smirnov
  expect probabilities_of(forward).all(p => 0.0 < p.value <= 1.0)
  expect forward.verdict == :different or forward.shift_curve.moved().is_empty()
}
