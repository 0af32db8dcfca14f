import random
import ./area { Area }
import ./block { Block }
import ./pixel { Pixel }
import ./samples
import ./tally { Tally }

// Runs one pixel, at u = 3 and v = 4. Returns its color, or the line where it stopped.
fn run(source: Str) -> Text {
  code = compile(source) catch e { return "{e.line}: {e.message}" }
  area = Area { left: 0, top: 0, width: 1, height: 1 }
  var single = Block { area, pixels: [Pixel(code, 3.0, 4.0, 10_000)] }
  var work = Tally()
  _ = single.run(code, edit work)
  match single.pixels[0].state {
    :finished(color) if color.red == color.green == color.blue => "{color.red}"
    :finished(color) => "{color.red} {color.green} {color.blue}"
    :stopped(fault) => "stopped at {fault.line}"
    :running => "still running"
  }
}

fn run_body(body: Str) -> Text { run("fn texture(u, v) \{ {body} }") }

test "arithmetic and variables" {
  expect run_body("return u + v * 2 - -1") == "12"
  expect run_body("return -u % v") == "1"
  expect run_body("return cos(pi)") == "-1"
  expect run_body("let a = u; let b = a; a += 1; u *= 2; return rgb(a, b, u)") == "4 3 6"
  expect run_body("\nlet a = 1 / (u - 3)\nreturn 0") == "stopped at 2"
}

test "vecs" {
  expect run_body("return rgb(u, v, 1) * 2 + vec(1, 0, 0)") == "7 8 2"
  expect run_body("let p = -vec(u, v, 5) return rgb(p.b, p.y, p.r)") == "-5 -4 -3"
  expect run_body("let p = vec(1, 2, 3) p = vec(p.z, p.x, p.y) return p") == "3 1 2"
}

test "branches" {
  expect run_body(`if u < v { u = 1 } return u`) == "1"
  expect run_body(`if u > v { u = 1 } else { u = 2 } return u`) == "2"
  expect run_body(`if u > 5 { u = 1 } else if u > 2 { u = 7 } else { u = 0 } return u`) == "7"
  expect run_body(`if not u == 3 { return 1 } else { return 2 }`) == "2"
  expect run_body(`if true { let a = 1 } let a = 2 return a`) == "2"
}

test "`and` and `or` skip a right side that they don't need" {
  expect run_body(`if u != 3 and 1 / (u - 3) > 0 { return 1 } return 2`) == "2"
  expect run_body(`if u == 3 or 1 / (u - 3) > 0 { return 1 } return 2`) == "1"
  expect run_body(`if u == 3 and 1 / (u - 3) > 0 { return 1 } return 2`) == "stopped at 1"
  expect run_body(`let b = u > v or v > u and false; if b { return 1 } return 2`) == "2"
}

test "loops" {
  expect run_body(`let n = 0 while n < u { n += 2 } return n`) == "4"
  expect run_body(`let n = 0 for i in 1..v { n += i; v = 100 } return n`) == "6"
  expect run_body(`for i in v..u { return 1 } return 2`) == "2"
  expect run_body(`let n = 0 for i in 0..5 { if i == u { continue } n += i } return n`) == "7"
  expect run_body(`for i in 0..3 { for j in 0..9 { if j > i { break } u += 1 } } return u`) == "9"
  expect run_body(`while true { u *= 2 if u > 20 { return u } }`) == "24"
  expect run_body(`while true {}`) == "stopped at 1"
}

fn run_with(helpers: Str, result: Str) -> Text {
  run("{helpers}\nfn texture(u, v) \{ return {result} }")
}

test "helpers" {
  minus = `fn minus(a, b) { a -= b return a }`
  expect run_with(minus, "minus(9, u) * minus(u, 1) + u") == "15"
  expect run_with(minus, "minus(minus(9, 1), minus(v, u))") == "7"
  expect run_with(minus + ` fn twice(a) { return minus(a, -a) }`, "twice(twice(u))") == "12"
  expect run_with(`fn flip(p: vec) { return vec(p.z, p.y, p.x) }`, "flip(vec(u, v, 5))") == "5 4 3"
  expect run_with(`fn f(on: bool) { for i in 2..9 { if on { return i } } return 0 }`, "f(u < v)")
    == "2"
}

test "mistakes in helpers" {
  expect run_with(`fn f(a) { return f(a) }`, "0") == "1: there's no function `f` above this one"
  expect run_with(`fn f() { return u }`, "0") == "1: there's no variable `u` here"
  expect run_with(`fn f(p: vec) { return p }`, "f(u)") == "2: expected a vec, but this is a number"
  expect run_with(`fn f(a) { return a }`, "f()") == "2: `f` takes 1 argument, but is given 0"
  expect run_with(`fn f() { return 1 return true }`, "0")
    == "1: expected a number, but this is a bool"
  expect run_with(`fn f(a: int) { return a }`, "0")
    == "1: a type is number, vec or bool, and not `int`"
  expect run_with(`fn f() { while true {} }`, "0") == "1: `f` never returns"
  expect run_with(`fn sin(a) { return a }`, "0") == "1: there's already a function `sin`"
  expect run_with(`fn texture(a, b) { return a }`, "0") == "2: there's already a function `texture`"
  expect run_with("", "texture(u, v)") == "2: `texture` can't be called"
}

test "mistakes in branches and loops" {
  no_return = "1: `texture` can reach its end without a `return`"
  expect run_body(`if u < v { return 1 }`) == no_return
  expect run_body(`if u < v { u = 1 } else { return 1 }`) == no_return
  expect run_body(`while true { break }`) == no_return
  expect run_body(`if u { return 1 } return 0`) == "1: expected a bool, but this is a number"
  expect run_body(`if 0 < u < 1 {} return 0`) == "1: expected a number, but this is a bool"
  expect run_body(`if u < v { let a = 1 } return a`) == "1: there's no variable `a` here"
  expect run_body(`for i in 0..2 {} return i`) == "1: there's no variable `i` here"
  expect run_body(`for i in 0..2 { i = 0 } return 0`) == "1: `i` can't be assigned to"
  expect run_body(`break`) == "1: `break` has to be inside a loop"
}

test "mistakes in names and types" {
  expect run("") == "1: there's no `fn texture(u, v)`"
  expect run(`fn texture(u) { return u }`) == "1: `texture` has to take two numbers, u and v"
  expect run_body("let a = 1\n") == "2: `texture` can reach its end without a `return`"
  expect run_body("let a = a return a") == "1: there's no variable `a` here"
  expect run_body("let u = 1 return u") == "1: `u` is already defined"
  expect run_body("u = vec(1, 2, 3) return u") == "1: expected a number, but this is a vec"
  expect run_body("return true") == "1: expected a vec or a number, but this is a bool"
  expect run_body("return true + 1") == "1: expected a number or a vec, but this is a bool"
  expect run_body("return u.x") == "1: expected a vec, but this is a number"
  expect run_body("return vec(u, v, 0).w") == "1: a vec has x, y and z, or r, g and b, but no `w`"
}

test "a very long expression is a mistake and not a crash" {
  expect run_body("return 0{" + 1".repeat(900)}") == "900"
  expect run_body("return 0{" + 1".repeat(5000)}") == "1: this is too long for one expression"
}

test "made-up textures compile" (seed: u32) {
  expect compile(samples.make_up(seed, compares: true).source) succeeds
}

test "a damaged texture is refused or runs, and never crashes" (
  seed: u32,
  position: u16,
  patch: u8,
) {
  words = samples.make_up(seed, compares: true).source.words().list()
  var damaged = copy words
  damaged[position % words.size] = words[patch % words.size]
  expect run(damaged.join(" ")) != "still running"
}

// Unlike the model's samples, these have endless loops, constant conditions, empty bodies and code
// that can't be reached.
fn made_up_flow(edit rng: random.Rng, depth: Int, in_loop: Bool, call: Str) -> Text {
  var text = ""
  for _ in 0..rng.below(3) {
    conditions = ["true", "false", "u < v", "not true", "true or u < v", "u < v and false"]
    condition = conditions[rng.below(conditions.size)]
    kind = rng.below(if depth > 0 { 10 } else { 4 })
    first = if kind < 4 {
      ""
    } else {
      made_up_flow(edit rng, depth - 1, in_loop or kind >= 7, call)
    }

    second = if kind is 5 | 6 { made_up_flow(edit rng, depth - 1, in_loop, call) } else { "" }
    text.add(match kind {
      0 if in_loop => "break "
      1 if in_loop => "continue "
      0 | 1 | 2 => "return {call} "
      3 => "u += {call} "
      4 => "if {condition} \{ {first} } "
      5 => "if {condition} \{ {first} } else \{ {second} } "
      6 => "if u > v \{ {first} } else if {condition} \{ {second} } "
      7 => "for i{depth} in 0..2 \{ {first} } "
      8 => "while true \{ {first} } "
      else => "while {condition} \{ {first} } "
    })
  }

  text
}

// The compiler panics if its code fails the checks of layout.stet.
test "any flow of control is laid out soundly, or is refused for its returns" {
  var rng = random.new(1), compiled = 0
  for _ in 0..1500 {
    var source = ""
    for (name, call) in [("f", "1"), ("texture", "f(v, u)"), ("unused", "f(u, v)")] {
      body = made_up_flow(edit rng, 3, in_loop: false, call: call)
      source.add("fn {name}(u, v) \{ {body} {if rng.chance(0.6) { "return u" } else { "" }} }\n")
    }

    _ = compile(source) catch e {
      expect e.message.ends_with("without a `return`") or e.message.ends_with("never returns")
      continue
    }

    compiled += 1
  }

  expect compiled >= 500
}
