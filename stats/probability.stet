// `exact` means that every interleaving was accounted for, and only rounding is left.
pub type Method = exact | approximate

// This rules out NaN, which would quietly fail every comparison with a significance level.
pub type Chance = F64 where 0.0 <= it <= 1.0

// A p-value: the chance of a result at least this extreme, if both samples had the same source.
pub data Probability { value: Chance, method: Method }
