// Repeatable randomness, which depends on nothing but a position.

// Returns a number that's at least 0 and less than 1, and looks unrelated to that of any other
// position.
pub fn random(x: F64, y: F64, z: F64) -> F64 {
  hash = stir(stir(stir(0, x), y), z)
  F64(hash >> 11) / 9007199254740992.0  // 2^53
}

// Returns value noise from 0 to 1, which blends the random numbers at the nearest whole positions.
pub fn smooth(x: F64, y: F64, z: F64) -> F64 {
  front = z.floor()
  blend(on_plane(x, y, front), on_plane(x, y, front + 1.0), z - front)
}

// Goes from 0 to 1 as `share` does, but starts and ends flat.
pub fn ease(share: F64) -> F64 { share * share * (3.0 - 2.0 * share) }

fn on_plane(x: F64, y: F64, z: F64) -> F64 {
  top = y.floor()
  blend(on_line(x, top, z), on_line(x, top + 1.0, z), y - top)
}

fn on_line(x: F64, y: F64, z: F64) -> F64 {
  left = x.floor()
  blend(random(left, y, z), random(left + 1.0, y, z), x - left)
}

fn blend(from: F64, to: F64, share: F64) -> F64 { from + (to - from) * ease(share) }

// This is SplitMix64's mixer. Adding 0.0 turns -0.0 into 0.0, so that they hash alike.
fn stir(hash: u64, coordinate: F64) -> u64 {
  var bits = (hash ^ (coordinate + 0.0).bits()) +% 0x9e3779b97f4a7c15
  bits = (bits ^ (bits >> 30)) *% 0xbf58476d1ce4e5b9
  bits = (bits ^ (bits >> 27)) *% 0x94d049bb133111eb
  bits ^ (bits >> 31)
}
