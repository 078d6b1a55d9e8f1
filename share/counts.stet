// Numbers of bales.

// No barn holds this many, and the limit keeps every sum far from overflowing.
pub const max_bales = 1_000_000

pub type Count = Int where 0 <= it <= max_bales
pub type Difference = Int where -max_bales <= it <= max_bales
pub type Bales = Int where 1 <= it <= max_bales, "Enter a number of bales from 1 to 1,000,000."

// A plan's hay is counted in parts of a bale. A tenth of a bale a week is then one part a day, so
// nothing is rounded before the answer is.
pub const parts_per_bale = 70
