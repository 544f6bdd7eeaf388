import math
import ./anderson_darling { term }
import ./helpers { all_deals, ramp }

test "a span's mean sum is that of every way to deal it, however it ties" (is_stop: [Bool; 5]) {
  (sizes, start) = (Counts { before: 9, after: 14 }, Counts { before: 3, after: 2 })
  stops = List.filled_by(5, i => i + 6).filter(stop => is_stop[stop - 6]) + [11]
  for taken in 0..=6 {
    deals = all_deals(ramp(6, 6.0), taken)
    total = math.sum_of(deals, ((places, _)) => {
      var sum = 0.0, previous = 5
      for stop in stops {
        before = start.before + places.count(place => place <= F64(stop))
        sum += term(sizes, Counts { before, after: stop - before }, stop - previous)
        previous = stop
      }

      sum
    })

    end = Counts { before: 3 + taken, after: 8 - taken }
    expect Span(5, stops, sizes).mean_sum(sizes, start, end).is_near(total / F64(deals.size), 1e-13)
  }
}

test "a few hundred spans cover a pool of 100,000, and its large tie is one of them" {
  tie = Run { dealt: each(0, 1, 30_000, 59_999, 60_000), tied: 40_000 }
  spans = spans_of(Interleavings {
    sizes: Counts { before: 100, after: 99_900 },
    stops: List.filled_by(60_001, i => if i < tie.dealt { i + 1 } else { i + tie.tied }),
  })

  var covered = 0
  for span in spans {
    expect span.run.dealt == covered
    covered += span.run.tied
  }

  expect covered == 100_000 and spans.size < 200 and spans.any(span => span.run == tie)
}
