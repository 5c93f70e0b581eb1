// The kinds of number that the modules share.

// What a caller gives fits in 32 bits, so that the product of two such numbers fits in an Int.
pub const max_input = 2_147_483_647

pub type Count = Int where 0 <= it <= max_input
pub type Positive = Int where 1 <= it <= max_input
pub type Percent = Int where 0 <= it <= 100

// A number of packs or cases that was worked out, and so may be larger than any input.
pub type Total = Int where it >= 0
