// The operations that a pixel can do on numbers. A condition is a number too: 1 or 0.
import ./noise

// An operation that a texture calls as a function is spelled by its name.
pub table Operation | spelling: Str | operand_count: Int {
  assign            | "="           | 1
  negate            | "-"           | 1
  add               | "+"           | 2
  subtract          | "-"           | 2
  multiply          | "*"           | 2
  divide            | "/"           | 2
  remainder         | "%"           | 2
  less              | "<"           | 2
  at_most           | "<="          | 2
  greater           | ">"           | 2
  at_least          | ">="          | 2
  equal             | "=="          | 2
  unequal           | "!="          | 2
  abs               | "abs"         | 1
  floor             | "floor"       | 1
  fract             | "fract"       | 1
  sqrt              | "sqrt"        | 1
  exp               | "exp"         | 1
  log               | "log"         | 1
  sin               | "sin"         | 1
  cos               | "cos"         | 1
  tan               | "tan"         | 1
  atan2             | "atan2"       | 2
  pow               | "pow"         | 2
  min               | "min"         | 2
  max               | "max"         | 2
  step              | "step"        | 2
  clamp             | "clamp"       | 3
  mix               | "mix"         | 3
  smoothstep        | "smoothstep"  | 3
  noise             | "noise"       | 3
  random            | "random"      | 3
}

// Operands past the operation's count are ignored. Where there's no answer, as for 1 / 0 or
// sqrt(-1), the result isn't finite, and the caller has to treat that as an error.
pub fn Operation.apply(self, a: F64, b: F64, c: F64) -> F64 {
  match self {
    :assign => a
    :negate => -a
    :add => a + b
    :subtract => a - b
    :multiply => a * b
    :divide => a / b
    :remainder => remainder(a, b)
    :less => truth(a < b)
    :at_most => truth(a <= b)
    :greater => truth(a > b)
    :at_least => truth(a >= b)
    :equal => truth(a == b)
    :unequal => truth(a != b)
    :abs => a.abs()
    :floor => a.floor()
    :fract => fract(a)
    :sqrt => a.sqrt()
    :exp => a.exp()
    :log => a.ln()
    :sin => a.sin_full_range()
    :cos => a.cos_full_range()
    :tan => a.tan()
    :atan2 => a.atan2(b)
    :pow => a.pow(b)
    :min => min(a, b)
    :max => max(a, b)
    :step => truth(b >= a)
    :clamp => min(max(a, b), c)
    :mix => a * (1.0 - c) + b * c
    :smoothstep => smoothstep(a, b, c)
    :noise => noise.smooth(a, b, c)
    :random => noise.random(a, b, c)
  }
}

pub fn truth(condition: Bool) -> F64 {
  if condition { 1.0 } else { 0.0 }
}

const just_under_one = 1.0 - F64.epsilon() / 2.0

// Just below zero, the difference rounds up to 1.
fn fract(x: F64) -> F64 { min(x - x.floor(), just_under_one) }

// From here up, a quotient has no fraction, and a whole period is lost in the dividend's rounding.
const whole_quotients = 4503599627370496.0  // 2^52

// What's left of `a` in the period that `floor(a / b)` names. `floor_mod` goes by the exact
// quotient, so within rounding of an edge it can be in the period on the other side.
fn remainder(a: F64, b: F64) -> F64 {
  (rest, quotient) = (a.floor_mod(b), a / b)
  if quotient != quotient.floor() {
    // This isn't an edge, so a 0 stands for a remainder that rounded up to b.
    return if rest == 0.0 { b.nextafter(0.0) } else { rest }
  }

  has_rounded_up = rest.abs() * 2.0 > b.abs() and quotient.abs() < whole_quotients
  if has_rounded_up { 0.0 } else { rest }
}

// Equal edges give a hard step and not an error. An edge that's softened by a neighbor difference
// has no width wherever the pattern is flat.
fn smoothstep(from: F64, to: F64, x: F64) -> F64 {
  if from == to { return truth(x >= from) }

  // Halving keeps the width finite between huge edges, but could make tiny ones equal.
  scale = if (to - from).is_finite() { 1.0 } else { 0.5 }
  share = (x * scale - from * scale) / (to * scale - from * scale)
  noise.ease(share.clamp(0.0, 1.0))
}
