import random

fn answer(operation: Operation, a: F64, b: F64, c: F64) -> F64? {
  number = operation.apply(a, b, c)
  if number.is_finite() { number } else { none }
}

test "operations give the usual answers" {
  expect answer(:subtract, 5.0, 3.0, 0.0) == 2.0
  expect answer(:remainder, -1.0, 4.0, 0.0) == 3.0
  expect answer(:fract, -0.25, 0.0, 0.0) == 0.75
  expect answer(:floor, -0.25, 0.0, 0.0) == -1.0
  expect answer(:less, 1.0, 1.0, 0.0) == 0.0
  expect answer(:at_most, 1.0, 1.0, 0.0) == 1.0
  expect answer(:greater, 1.0, 1.0, 0.0) == 0.0
  expect answer(:at_least, 1.0, 1.0, 0.0) == 1.0
  expect answer(:step, 0.5, 0.4, 0.0) == 0.0
  expect answer(:step, 0.5, 0.5, 0.0) == 1.0
  expect answer(:pow, -2.0, 3.0, 0.0) == -8.0
  expect answer(:atan2, 0.0, 1.0, 0.0) == 0.0
  expect answer(:atan2, 1.0, 0.0, 0.0) is some(angle) and angle.is_near(1.570796, 0.00001)
  expect answer(:tan, 1.0, 0.0, 0.0) is some(slope) and slope.is_near(1.557408, 0.00001)
  expect answer(:random, 1.0, 2.0, 3.0) == answer(:noise, 1.0, 2.0, 3.0)
  expect answer(:clamp, 7.0, 0.0, 2.0) == 2.0
  expect answer(:clamp, -7.0, 0.0, 2.0) == 0.0
  expect answer(:mix, 2.0, 6.0, 0.25) == 3.0
  expect answer(:smoothstep, 0.0, 4.0, 1.0) == 0.15625
  expect answer(:smoothstep, 4.0, 0.0, -1.0) == 1.0
  expect answer(:smoothstep, 2.0, 2.0, 2.0) == 1.0
  expect answer(:smoothstep, -1e308, 1e308, 0.0) == 0.5
  expect answer(:sin, 1e300, 0.0, 0.0) is not none
}

test "exp and log are to base e, and angles are in radians" {
  expect answer(:exp, 2.0, 0.0, 0.0) is some(power) and power.is_near(7.389056, 0.00001)
  expect answer(:log, 10.0, 0.0, 0.0) is some(exponent) and exponent.is_near(2.302585, 0.00001)
  expect answer(:sin, 1.0, 0.0, 0.0) is some(sine) and sine.is_near(0.841471, 0.00001)
  expect answer(:cos, 1.0, 0.0, 0.0) is some(cosine) and cosine.is_near(0.540302, 0.00001)
}

// A width such as exp(-745) is the smallest number there is.
test "smoothstep has an answer between edges that are very close" {
  expect answer(:smoothstep, 0.0, 5e-324, 0.0) == 0.0
  expect answer(:smoothstep, -5e-324, 5e-324, 0.0) == 0.5
}

type Small = Int where -7 <= it <= 7

// Scaling by a power of two is exact, from the smallest numbers there are to the largest.
test "an answer that depends only on proportions is the same at any scale" (
  a: Small,
  b: Small,
  c: Small,
) {
  for operation in [Operation.smoothstep, :step, :atan2, :less, :equal] {
    usual = answer(operation, F64(a), F64(b), F64(c))
    expect usual is not none
    for power in [-1074, -1073, -1022, -500, 500, 1020, 1021] {
      expect answer(operation, F64(a).ldexp(power), F64(b).ldexp(power), F64(c).ldexp(power))
        == usual
    }
  }
}

test "smoothstep goes from 0 at one edge to 1 at the other, and never beyond" (
  from: F64,
  to: F64,
  x: F64,
) {
  if not [from, to, x].all(number => number.is_finite()) { return }  // No pixel holds these.
  expect answer(:smoothstep, from, to, x) is some(share) and 0.0 <= share <= 1.0
  expect answer(:smoothstep, from, to, to) == 1.0
  expect from == to or answer(:smoothstep, from, to, from) == 0.0
}

test "an operation that has no answer gives no finite number" {
  expect answer(:divide, 1.0, 0.0, 0.0) is none
  expect answer(:divide, 0.0, 0.0, 0.0) is none
  expect answer(:remainder, 1.0, 0.0, 0.0) is none
  expect answer(:sqrt, -1.0, 0.0, 0.0) is none
  expect answer(:log, 0.0, 0.0, 0.0) is none
  expect answer(:pow, -2.0, 0.5, 0.0) is none
  expect answer(:exp, 1000.0, 0.0, 0.0) is none
}

test "at a period's edge, the answer is 0 or just under the period" {
  expect answer(:fract, 0.3 - 0.1 - 0.2, 0.0, 0.0) == 0.9999999999999999
  expect answer(:remainder, -9.023788557068937e-17, 3.0, 0.0) == 2.9999999999999996
  expect answer(:remainder, 0.5, 0.1, 0.0) == 0.0
  expect answer(:remainder, 1e14, 0.1, 0.0) == 0.0

  // The quotient is too small to hold, so its floor is 0.
  expect answer(:remainder, -1e-300, 1e100, 0.0) == 0.0
}

test "a remainder is exact where the quotient is too large to have a fraction" {
  expect answer(:remainder, 2e16, 3.0, 0.0) == 2.0
  expect answer(:remainder, 1e22, 7.0, 0.0) == 4.0
  expect answer(:remainder, 1e308, 1e-300, 0.0) == F64(1e308).floor_mod(1e-300)
}

// `rest` is what's given for `a % b`, or for `fract(a)` if b is 1.
fn expect_in_period(a: F64, b: F64, rest: F64) {
  expect if b > 0.0 { 0.0 <= rest < b } else { b < rest <= 0.0 }

  // Where a texture's own formula would overflow, it can't disagree.
  start = Operation.floor.apply(Operation.divide.apply(a, b, 0.0), 0.0, 0.0) * b
  if not (start + rest).is_finite() { return }
  expect (start + rest - a).abs() <= 4.0 * F64.epsilon() * max(a.abs(), b.abs())

  // If the exact remainder will do, it's kept to the last digit.
  exact = a.floor_mod(b)
  if (start + exact - a).abs() * 4.0 < b.abs() { expect rest.bits() == exact.bits() }
}

fn expect_in_periods(a: F64, b: F64) {
  expect_in_period(a, 1.0, Operation.fract.apply(a, 0.0, 0.0))
  expect_in_period(a, b, Operation.remainder.apply(a, b, 0.0))
}

test "fract and % stay in their range, and with floor they add up to the number" (a: F64, b: F64) {
  if a.is_finite() and b.is_finite() and b != 0.0 { expect_in_periods(a, b) }
}

// Generated numbers are seldom within rounding of a period's edge, so this aims for them.
test "fract and % agree with floor at the edges of periods of any size" (seed: u32) {
  var rng = random.new(seed)
  for _ in 0..200 {
    power = if rng.chance(0.5) { 0 } else { rng.between(-1070, 950) }
    size = if rng.chance(0.2) { 1.0 } else { F64(rng.between(1, 99)) / 10.0 }
    b = size.ldexp(power) * if rng.chance(0.5) { 1.0 } else { -1.0 }
    edge = F64(rng.below(1 << rng.between(0, 60))) * b
    nudge = b.ldexp(-rng.between(1, 80))
    for a in [edge, edge.nextafter(0.0), edge.nextafter(F64.infinity()), edge + nudge] {
      expect_in_periods(a, b)
      expect_in_periods(-a, b)
    }
  }
}
