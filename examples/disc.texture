fn texture(u, v) {
  if length(vec(u, v, 0.5) - 0.5) > 0.45 {
    return 0
  }
  let sum = 0
  for i in 1..5 {
    sum += noise(u * 4 * i, v * 4 * i) / i
  }
  return sum * rgb(0.9, 0.7, 0.4)
}
