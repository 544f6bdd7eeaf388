import ./curves { Curves }
import ./sample { Sample }

pub fn curves_of(before: [F64], after: [F64]) -> Curves {
  Curves(Sample(before, :before), Sample(after, :after))
}
