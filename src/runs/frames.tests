// Inputs that the tests of several subjects use.

pub type FrameCount = Int where 1 <= it <= 3

// Together, these rows are a vortex that winds counterclockwise.
pub const top_row = "-5,5 5,5\n"
pub const bottom_row = "-5,-5 5,-5\n"
