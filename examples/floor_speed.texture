# Paints how many tiles of floor.texture pass in one pixel. From 1 up it must shimmer.
fn texture(u, v) {
  let depth = 1 / (v + 0.05)
  let x = (u - 0.5) * depth * 4
  let z = depth * 3
  return max(fwidth(x), fwidth(z))
}
