// The least and the most that a number can be. An end is infinite where nothing bounds it.
pub data Bounds { low: F64, high: F64 }

pub fn Bounds.exactly(value: F64) -> Bounds { Bounds { low: value, high: value } }

// Stretches these bounds as far as it takes to hold the others.
pub fn Bounds.cover(edit self, other: Bounds) {
  if other.low < @low { @low = other.low }
  if other.high > @high { @high = other.high }
}

pub fn Bounds.is_endless(self) -> Bool { not @low.is_finite() or not @high.is_finite() }

pub fn Bounds.reaches_beyond(self, other: Bounds) -> Bool { @low < other.low or @high > other.high }
