import ./block { Block }
import ./pixel { Pixel }

// Runs one pixel, at u = 3 and v = 4. Returns its color, or the line where it stopped.
fn run(source: Str) -> Text {
  code = compile(source) catch e { return "{e.line}: {e.message}" }
  var single = Block { pixels: [Pixel(code, 3.0, 4.0, 10_000)] }
  single.run(code)
  match single.pixels[0].state {
    :finished(color) if color.red == color.green == color.blue => "{color.red}"
    :finished(color) => "{color.red} {color.green} {color.blue}"
    :stopped(fault) => "stopped at {fault.line}"
    :running => "still running"
  }
}

fn run_body(body: Str) -> Text { run("fn texture(u, v) \{ {body} }") }

test "arithmetic and variables" {
  expect run_body("return u + v * 2 - -1") == "12"
  expect run_body("return -u % v") == "1"
  expect run_body("return cos(pi)") == "-1"
  expect run_body("let a = u; let b = a; a += 1; u *= 2; return rgb(a, b, u)") == "4 3 6"
  expect run_body("\nlet a = 1 / (u - 3)\nreturn 0") == "stopped at 2"
}

test "vecs" {
  expect run_body("return rgb(u, v, 1) * 2 + vec(1, 0, 0)") == "7 8 2"
  expect run_body("let p = -vec(u, v, 5) return rgb(p.b, p.y, p.r)") == "-5 -4 -3"
  expect run_body("let p = vec(1, 2, 3) p = vec(p.z, p.x, p.y) return p") == "3 1 2"
}

test "mistakes in names and types" {
  expect run("") == "1: there's no `fn texture(u, v)`"
  expect run(`fn texture(u) { return u }`) == "1: `texture` has to take two numbers, u and v"
  expect run_body("let a = 1\n") == "2: `texture` can reach its end without a `return`"
  expect run_body("let a = a return a") == "1: there's no variable `a` here"
  expect run_body("let u = 1 return u") == "1: `u` is already defined"
  expect run_body("u = vec(1, 2, 3) return u") == "1: expected a number, but this is a vec"
  expect run_body("return true") == "1: expected a vec or a number, but this is a bool"
  expect run_body("return true + 1") == "1: expected a number or a vec, but this is a bool"
  expect run_body("return u.x") == "1: expected a vec, but this is a number"
  expect run_body("return vec(u, v, 0).w") == "1: a vec has x, y and z, or r, g and b, but no `w`"
}

test "a very long expression is a mistake and not a crash" {
  expect run_body("return 0{" + 1".repeat(900)}") == "900"
  expect run_body("return 0{" + 1".repeat(5000)}") == "1: this is too long for one expression"
}
