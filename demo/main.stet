// A release leaves most responses alone, but makes the slowest 3% take twice as long.

import random
import twosample { Probability, Shift }

fn response_times(edit rng: random.Rng) -> List<F64> {
  List.filled_by(3000, _ => (100.0 * (0.3 * rng.normal()).exp()).round())
}

fn describe(probability: Probability) -> Text {
  value = if probability.value < 0.0001 { "< 0.0001" } else { "= {probability.value.to_fixed(4)}" }
  "p {value} ({probability.method})"
}

fn print_row(cells: [Text]) {
  Console.print(cells.map(cell => cell.pad_start(12)).join(""))
}

fn print_shift(point: Shift) {
  print_row([
    "{point.percentile}",
    "{point.before}",
    "{point.after}",
    "{point.shift}",
    "{point.low} to {point.high}",
    "{point.movement}",
  ])
}

fn main() {
  var rng = random.new(2)
  before = response_times(edit rng)
  after = response_times(edit rng).map(ms => if ms > 175.0 { 2.0 * ms } else { ms })

  found = twosample.compare(before, after, 0.05)
  largest = found.kolmogorov_smirnov
  Console.print("Verdict:            {found.verdict}")
  Console.print("Largest gap:        {largest.gap}, at {largest.at} ms")
  Console.print("Kolmogorov-Smirnov: {describe(largest.probability)}")
  Console.print("Anderson-Darling:   {describe(found.anderson_darling.probability)}")
  Console.print("Weighted gap:       {describe(found.weighted_gap.probability)}\n")

  print_row(["percentile", "before", "after", "shift", "band", "movement"])
  for percentile in [10.0, 50.0, 90.0, 95.0, 99.0, 99.5] {
    print_shift(found.shift_curve.at(percentile))
  }
}
