// `exact` means that every interleaving was accounted for, and only rounding is left.
pub type Method = exact | approximate

// A p-value: the chance of a result at least this extreme, if both samples had the same source.
pub data Probability { value: F64, method: Method }
