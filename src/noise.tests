test "noise stays from 0 to 1" (x: F64, y: F64, z: F64) {
  if not [x, y, z].all(coordinate => coordinate.is_finite()) { return }  // No pixel holds these.
  expect 0.0 <= random(x, y, z) < 1.0
  expect 0.0 <= smooth(x, y, z) <= 1.0
}

test "smooth noise has no seam at a whole position" {
  edge = each(-2.0, 0.0, 7.0)
  near = edge - 0.0001
  expect smooth(near, 0.3, 0.6).is_near(smooth(edge, 0.3, 0.6), 0.001)
  expect smooth(0.3, near, 0.6).is_near(smooth(0.3, edge, 0.6), 0.001)
  expect smooth(0.3, 0.6, near).is_near(smooth(0.3, 0.6, edge), 0.001)
}

test "random numbers are spread evenly over a grid" {
  var tenths = List.filled(10, 0)
  for x in 0..100 {
    for y in 0..100 {
      tenths[(random(F64(x), F64(y), 0.0) * 10.0).to_int_clamped(0, 9)] += 1
    }
  }

  expect tenths.all(count => 900 < count < 1100)
}

expect random(-0.0, 0.0, -0.0) == random(0.0, 0.0, 0.0)
expect random(1.0, 2.0, 0.0) != random(2.0, 1.0, 0.0)
