# A bug on purpose. On the rim, a pixel asks a neighbor that has already returned.
# To mend it, move the fwidth line above the `if`.
fn texture(u, v) {
  let r = length(vec(u - 0.5, v - 0.5, 0))
  if r > 0.45 {
    return 0
  }
  let blur = fwidth(r * 6)
  return mix(0.2, 1, smoothstep(0.25 - blur, 0.25 + blur, abs(fract(r * 6) - 0.5)))
}
