// The options and the generated numbers that several files of tests use.

import ../arbiter { Options }

// These are the options of most worked cases.
pub const case_options = Options { slice: 10, max_credit: 50, idle_after: 1000, linger: 0 }

pub type WeightUpTo3 = Int where 1 <= it <= 3
pub type WeightUpTo4 = Int where 1 <= it <= 4
pub type WeightUpTo9 = Int where 1 <= it <= 9
