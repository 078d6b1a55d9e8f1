// Numbers of bales.

// No barn holds this many, and the limit keeps every sum far from overflowing.
pub const max_bales = 1_000_000

pub type Count = Int where 0 <= it <= max_bales
pub type Difference = Int where -max_bales <= it <= max_bales
pub type Bales = Int where 1 <= it <= max_bales, "Enter a number of bales from 1 to 1,000,000."
