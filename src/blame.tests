import ./compiler
import ./helpers { quad, settings_of }

// Follows the only pixel of a picture. Its u goes from 0.5 in the ordinary run to 1/34 in run 0.
fn blamed_in(source: Str) -> Int? {
  line(compiler.compile(source), settings_of(1, 1, quad), Position { x: 0, y: 0 }, run: 0)
}

fn blamed(body: Str) -> Int? { blamed_in("fn texture(u, v) \{ {body}\nreturn u }") }

test "each comparison is blamed if it comes out differently, even with no branch on it" {
  comparison = each("< 0.5", "<= 0.4", "> 0.4", ">= 0.5", "== 0.5", "!= 0.5")
  expect blamed("let a = u + 1 {comparison}\nlet b = u {comparison}") == 2
}

test "a loop's test is a comparison" {
  expect blamed("v = 0\nfor i in 0..u * 4 \{\nv += 1\n}") == 2
  expect blamed("v = 0\nwhile v < u * 4 \{\nv += 1\n}") == 2
}

test "the listed functions are blamed for a jump, and no others are" {
  for call in [
    "floor(u * 2)",
    "fract(u)",
    "step(0.3, u)",
    "smoothstep(0, 1, u)",
    "sin(u)",
    "cos(u * 3)",
    "noise(u * 34)",
    "random(u * 34)",
    "fract(vec(0, 0, u))",
  ] {
    expect blamed("let a = {call}") == 1
  }

  for call in [
    "u * 9", "1 / u", "u + u", "-u", "1 - u", "abs(u)", "sqrt(u)", "exp(u)", "log(u)", "tan(u)",
    "atan2(u, 1)", "pow(9, u)", "min(u, 1)", "max(u, 0)", "clamp(u, 0, 1)", "mix(0, 1, u)",
  ] {
    expect blamed("let a = {call}") is none
  }
}

test "a gap of exactly a quarter isn't a jump" {
  expect blamed("u = fract(max(u, 0.25))") is none
  expect blamed("u = fract(max(u, 0.249))") == 1
}

test "a remainder is judged by the size of its ordinary right side" {
  right = each("8", "-8")
  expect blamed("u = max(u * 8, 2) % {right}") is none
  expect blamed("u = max(u * 8, 1.99) % {right}") == 1

  // The gap is 0.47 in both. The right side goes from 5 to 0.29, and then from 1 to 17.
  expect blamed("u = u % (u * 10)") is none
  expect blamed("u = u % (0.5 / u)") == 1
}

test "the first jump that's run is blamed, wherever its line is" {
  helper = "fn f(a) \{ return floor(a * 2) }\nfn texture(u, v) \{\n"
  expect blamed_in("{helper}v = f(u)\nreturn step(0.3, u) }") == 1
  expect blamed_in("{helper}v = step(0.3, u)\nreturn f(u) }") == 3
}

test "a neighbor answers within each run, and its own jumps aren't blamed" {
  // The neighbor's u goes from 1.5 to 1.03.
  expect blamed("v = dx(u * u)\nu = step(1.5, v)") == 2
  expect blamed("if u > 1.2 \{ v = 9 }\nu = dx(v)") is none
  expect blamed("if u > 1.2 \{ v = 9 }\nu = floor(dx(v))") == 2
}
