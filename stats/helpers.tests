import ./curves { Curves }
import ./sample { Sample }

pub fn curves_of(before: [F64], after: [F64]) -> Curves {
  Curves(Sample(before, :before), Sample(after, :after))
}

// With so few values, most samples have ties.
pub type SmallValue = Int where 0 <= it <= 7
pub type SmallSample = List<SmallValue> where 1 <= it.size <= 6

pub fn floats(values: [SmallValue]) -> List<F64> { values.map(value => F64(value)) }
