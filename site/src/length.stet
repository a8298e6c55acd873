// Lengths, which are whole millimeters everywhere outside the drawings.

// The limit of 100 m is what lets the triangles be solved exactly in integers.
pub const max_length = 100_000

pub type Length = Int where 0 <= it <= max_length

// A pipe's outside diameter.
pub type Diameter = Length where it >= 1

// A distance to either side of a line.
pub type Position = Int where -max_length <= it <= max_length
