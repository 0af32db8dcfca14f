# Slow: a block loops until its last pixel escapes, so the waste traces the set's edge.
# Try --block 2x2 and --block 16x16.
fn texture(u, v) {
  let cx = u * 2.8 - 2.1
  let cy = v * 2.8 - 1.4
  let x = 0
  let y = 0
  for i in 0..60 {
    if x * x + y * y > 4 {
      return mix(rgb(0, 0, 0.2), rgb(1, 0.6, 0.1), sqrt(i / 60))
    }
    let next_x = x * x - y * y + cx
    y = 2 * x * y + cy
    x = next_x
  }
  return 1
}
