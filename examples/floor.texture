# Shimmers: toward the horizon, several tiles fall between one pixel and the next, and
# which one a pixel hits is luck. floor_speed shows where, and floor_filtered cures it.
fn texture(u, v) {
  let depth = 1 / (v + 0.05)
  let x = (u - 0.5) * depth * 4
  let z = depth * 3
  return (floor(x) + floor(z)) % 2
}
