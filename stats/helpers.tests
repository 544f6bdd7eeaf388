import ./curves { Curves }
import ./sample { Sample }

pub fn curves_of(before: [F64], after: [F64]) -> Curves {
  Curves(Sample(before, :before), Sample(after, :after))
}

// With so few values, most samples have ties.
pub type SmallValue = Int where 0 <= it <= 7
pub type SmallSample = List<SmallValue> where 1 <= it.size <= 6

pub fn floats(values: [SmallValue]) -> List<F64> { values.map(value => F64(value)) }

pub fn ramp(size: Size, start: F64 = 0.0, spacing: F64 = 1.0) -> List<F64> {
  List.filled_by(size, i => start + F64(i) * spacing)
}

// Every way to deal the pooled values into two samples, of which the first has this size.
pub fn all_deals(pooled: [F64], size: Int) -> List<(List<F64>, List<F64>)> {
  var deals = List<(List<F64>, List<F64>)>()
  for mask in 0..(1 << pooled.size) {
    var before = List<F64>(), after = List<F64>()
    for i, value in pooled {
      if ((mask >> i) & 1) == 1 { before.push(value) } else { after.push(value) }
    }

    if before.size == size { deals.push((before, after)) }
  }

  deals
}

// `ways` is how many deals give these samples, since they only exchange tied values.
pub data TiedDeal { before: List<F64> = [], after: List<F64> = [], ways: Int = 1 }

// Like `all_deals`, for a pool with `copies[i]` copies of each value i, but with no repeats.
pub fn tied_deals(copies: [Int], size: Int) -> List<TiedDeal> {
  other = copies.sum() - size
  var deals: List<TiedDeal> = [TiedDeal {}]
  for value, tied in copies {
    longer = deals.flat_map(deal => List.filled_by(min(tied, size) + 1, taken => TiedDeal {
      before: deal.before + List.filled(taken, F64(value)),
      after: deal.after + List.filled(tied - taken, F64(value)),
      ways: deal.ways * binomial(tied, taken),
    }))

    deals = longer.filter(deal => deal.before.size <= size and deal.after.size <= other)
  }

  deals
}

pub fn binomial(n: Int, k: Int) -> Int {
  var ways = 1
  for i in 1..=k { ways = ways * (n - k + i) / i }
  ways
}

// Every way in which this many values can tie, as the number of copies of each.
pub fn tie_patterns(total: Int) -> List<List<Int>> {
  List.filled_by(1 << (total - 1), mask => {
    var copies: List<Int> = [1]
    for i in 0..total - 1 {
      if ((mask >> i) & 1) == 1 { copies[copies.size - 1] += 1 } else { copies.push(1) }
    }

    copies
  })
}

// A p-value by its definition.
pub fn plain_probability(before: [F64], after: [F64], statistic: fn([F64], [F64]) -> F64) -> F64 {
  observed = statistic(before, after)
  deals = all_deals(before + after, before.size)
  F64(deals.count(((a, b)) => statistic(a, b) >= observed - 1e-10)) / F64(deals.size)
}

// The height of a sample's cumulative curve at x.
pub fn height(values: [F64], x: F64) -> F64 {
  F64(values.count(value => value <= x)) / F64(values.size)
}

// The integral of (F - G)^2 / (H * (1 - H)) over the pooled curve H, times m * n / (m + n).
pub fn plain_anderson_darling(before: [F64], after: [F64]) -> F64 {
  pooled = before + after
  var sum = 0.0
  for x in pooled {
    h = height(pooled, x)
    if h < 1.0 {
      sum += (height(before, x) - height(after, x)).powi(2) / (h * (1.0 - h))
    }
  }

  sum * F64(before.size * after.size) / F64(pooled.size * pooled.size)
}
