# A marble ball. The background returns early, and then idles in the blocks on the rim.
fn turbulence(p: vec) {
  let sum = 0
  let scale = 1
  for octave in 0..5 {
    sum += noise(p * scale) / scale
    scale *= 2
  }
  return sum
}

fn texture(u, v) {
  let x = u * 2.1 - 1.05
  let y = v * 2.1 - 1.05
  if x * x + y * y >= 1 {
    return 0
  }
  let p = vec(x, y, sqrt(1 - (x * x + y * y)))
  let vein = abs(sin(3 * p.x + 2 * p.y + 4 * turbulence(p * 1.5)))
  let stone = mix(rgb(0.1, 0.25, 0.2), rgb(1, 1, 0.95), sqrt(vein))
  let light = max(dot(p, normalize(vec(-1, -1, 1.5))), 0)
  return stone * (0.3 + 0.75 * light)
}
