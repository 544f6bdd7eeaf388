// Times large, lopsided and awkward comparisons, and then measures how often samples from one
// source raise a false alarm. Exits with 1 if that's too often.

import random
import twosample

const trials = 2000
const significance = 0.05

type Source = smooth | rounded | mostly_zero

fn draw(edit rng: random.Rng, source: Source, size: Size) -> List<F64> {
  List.filled_by(size, _ => match source {
    :smooth => rng.normal()
    :rounded => (2.0 * rng.normal()).round()
    :mostly_zero => max(rng.normal() - 2.0, 0.0)
  })
}

fn time_one(edit rng: random.Rng, source: Source, size: Size, other: Size, added: F64) {
  before = draw(edit rng, source, size)
  after = draw(edit rng, source, other).map(value => value + added)
  start = Clock.monotonic()
  found = twosample.compare(before, after, significance)
  compared = Clock.monotonic()
  moved = found.shift_curve.moved()
  times = "{compared - start} to compare, {Clock.monotonic() - compared} to list {moved.size} moves"
  Console.print("{size} and {other}, {source} + {added}: p = {found.probability}, {times}")
}

fn has_few_false_alarms(edit rng: random.Rng, source: Source, size: Size, other: Size) -> Bool {
  var alarms = [0; 4]
  for _ in 0..trials {
    before = draw(edit rng, source, size)
    found = twosample.compare(before, draw(edit rng, source, other), significance)
    alarms[0] += Int(found.verdict == :different)
    alarms[1] += Int(found.kolmogorov_smirnov.probability.value <= significance)
    alarms[2] += Int(found.anderson_darling.probability.value <= significance)
    alarms[3] += Int(found.weighted_gap.probability.value <= significance)
  }

  Console.print("{size} and {other}, {source}: {alarms}")
  expected = F64(trials) * significance
  alarms.all(count => F64(count) <= expected + 3.0 * expected.sqrt())
}

fn main() -> u8 {
  var rng = random.new(1), code: u8 = 0
  for (size, other) in [
    (20, 20),
    (10_000, 10_000),
    (100, 1_000_000),
    (1_000_000, 1_000_000),
    (10_000_000, 10_000_000),
  ] {
    for source in Source.all { time_one(edit rng, source, size, other, 0.0) }
    time_one(edit rng, :smooth, size, other, 20.0)
  }

  Console.print("False alarms in {trials} trials, from the verdict and then from each test:")
  for (size, other) in [(60, 60), (10, 1000), (300, 500), (110, 20_000)] {
    for source in Source.all {
      if not has_few_false_alarms(edit rng, source, size, other) { code = 1 }
    }
  }

  code
}
