// Joins neighboring short runs into spans, so that Anderson-Darling's terms can be added up in some
// hundreds of steps, however large the pool. A long run is always a span by itself.

import ./curves { Counts, lead }
import ./interleavings { Interleavings }
import ./runs { Run }

// `run` has all of the span's values. Its terms are a quadratic in the leads at its start and its
// end, and the other fields are the coefficients.
pub type Span { pub readonly run: Run, at_start: F64 = 0.0, across: F64 = 0.0, at_end: F64 = 0.0 }

pub fn spans_of(interleavings: Interleavings) -> List<Span> {
  Interleavings { sizes, stops } = interleavings

  // The smaller a sample, the more it matters just where each of its values lies.
  widest = min(0.015 * F64(sizes.before).sqrt(), 0.2)
  var spans = List<Span>(), first = 0, dealt = 0
  for index, stop in stops {
    if stops.get(index + 1) is some(next) and width(dealt, next, sizes) <= widest { continue }
    spans.push(Span(dealt, stops[first..=index], sizes))
    (first, dealt) = (index + 1, stop)
  }

  spans
}

// The part of the lead's variance at `end` that the lead at `start` doesn't explain.
fn width(start: Int, end: Int, sizes: Counts) -> F64 {
  F64(end - start) / F64(end) * F64(sizes.total()) / F64(sizes.total() - start)
}

fn Span.new(dealt: Int, stops: [Int], sizes: Counts) -> Span {
  var span = Span { run: Run { dealt, tied: stops[stops.size - 1] - dealt } }, previous = dealt
  for stop in stops {
    unseen = sizes.total() - stop
    if unseen == 0 { break }

    weight = F64(stop - previous) / (F64(sizes.before * sizes.after) * F64(stop * unseen))
    along = F64(stop - dealt) / F64(span.run.tied)
    span.at_start += weight * (1.0 - along).powi(2)
    span.across += weight * along * (1.0 - along)
    span.at_end += weight * along.powi(2)
    previous = stop
  }

  span
}

// The mean sum of the span's terms, over the deals that start and end it with these counts. Their
// leads scatter about a straight line, by a variance that has the same weights as `across`.
pub fn Span.mean_sum(self, sizes: Counts, start: Counts, end: Counts) -> F64 {
  (first, last) = (F64(lead(sizes, start)), F64(lead(sizes, end)))
  taken = end.minus(start)
  mixed = F64(taken.before * taken.after)
  scatter = if mixed == 0.0 { 0.0 } else { F64(sizes.total()).powi(2) * mixed / F64(@run.tied - 1) }
  @at_start * first * first + @across * (2.0 * first * last + scatter) + @at_end * last * last
}
