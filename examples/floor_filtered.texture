# floor.texture, averaged over each pixel's width, so that distant tiles fade to gray.

# The area under a square wave that's 1, then -1, and so on.
fn area(t) {
  return 1 - abs(t % 2 - 1)
}

fn stripes(t) {
  let width = max(fwidth(t), 0.001)
  return (area(t + width / 2) - area(t - width / 2)) / width
}

fn texture(u, v) {
  let depth = 1 / (v + 0.05)
  let x = (u - 0.5) * depth * 4
  let z = depth * 3
  return 0.5 - 0.5 * stripes(x) * stripes(z)
}
