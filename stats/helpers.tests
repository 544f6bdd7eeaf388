import ./curves { Curves }
import ./sample { Sample }

pub fn curves_of(before: [F64], after: [F64]) -> Curves {
  Curves(Sample(before, :before), Sample(after, :after))
}

// With so few values, most samples have ties.
pub type SmallValue = Int where 0 <= it <= 7
pub type SmallSample = List<SmallValue> where 1 <= it.size <= 6

pub fn floats(values: [SmallValue]) -> List<F64> { values.map(value => F64(value)) }

pub fn ramp(size: Size, start: F64 = 0.0, spacing: F64 = 1.0) -> List<F64> {
  List.filled_by(size, i => start + F64(i) * spacing)
}

// Every way to deal the pooled values into two samples, of which the first has this size.
pub fn all_deals(pooled: [F64], size: Int) -> List<(List<F64>, List<F64>)> {
  var deals = List<(List<F64>, List<F64>)>()
  for mask in 0..(1 << pooled.size) {
    var before = List<F64>(), after = List<F64>()
    for i, value in pooled {
      if ((mask >> i) & 1) == 1 { before.push(value) } else { after.push(value) }
    }

    if before.size == size { deals.push((before, after)) }
  }

  deals
}

// A p-value by its definition.
pub fn plain_probability(before: [F64], after: [F64], statistic: fn([F64], [F64]) -> F64) -> F64 {
  observed = statistic(before, after)
  deals = all_deals(before + after, before.size)
  F64(deals.count(((a, b)) => statistic(a, b) >= observed - 1e-10)) / F64(deals.size)
}

// The height of a sample's cumulative curve at x.
pub fn height(values: [F64], x: F64) -> F64 {
  F64(values.count(value => value <= x)) / F64(values.size)
}
