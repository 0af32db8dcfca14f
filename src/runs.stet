// The 17 runs that measure shimmer, and the point of each pixel that they sample. No two points
// share a column or a row of the pixel.
pub const count = 17

pub type Run = Int where 0 <= it < count

// This run samples the center, and draws the usual picture. The others are "shifted".
pub const ordinary: Run = 8

// A share of a pixel's width or height.
pub type Offset = F64 where 0.0 <= it <= 1.0

const offsets = List<Offset>.filled_by(count, slot => (F64(slot) + 0.5) / F64(count))

pub fn across(run: Run) -> Offset { offsets[run] }
pub fn down(run: Run) -> Offset { offsets[(4 * run + 10) % count] }
