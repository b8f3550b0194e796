// The ranges that generated tests draw `split`'s options from.

pub type GroupSize = Int where 1 <= it <= 4

// How much of a known saving to ask for as `min_saving`.
pub type Quarters = Int where 0 <= it <= 4
