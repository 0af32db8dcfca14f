// Runs the command, to test line endings, ranges and periods in a texture's source.
import server/scenarios { CommandResult, run_command }
import ../helpers { texture_of }
import ../main { LineEndings, joined, with_texture }
import ../samples

test "a comment ends at a carriage return" with scenarios {
  with_texture(texture_of(["u = 1 # white\r  u = 0.5", "return u"]), () => {
    expect run_command("in -s 1x1 --show values").stdout == "0 0 0.5 0.5 0.5\n"
  })
}

test "the report is the same however the lines end" (seed: u32, endings: LineEndings)
    with scenarios {
  lines = samples.make_up(seed, compares: true).source.lines().map(line => "{line} # a comment")
  with_texture(joined(lines, [:lf]), () => {
    expected = run_command("in -s 4x2")
    expect expected.stdout.contains("In all")
    expect run_command("- -s 4x2", input: joined(lines, endings)) == expected
  })
}

test "a range's ends may have points, and a comment any dots" with scenarios {
  source = texture_of([
    "# Wait for it...",
    "let a = 0",
    "let b = 0",
    `for i in 0.. .5 { a += 1 }`,
    `for i in 0.5..2.5 { b += i }`,
    "return rgb(a, b, .5)",
  ])
  with_texture(source, () => {
    expect run_command("in -s 1x1 --show values") == CommandResult { stdout: "0 0 1 2 0.5\n" }
  })
}

test "fract and % are in floor's period, on either side of its edge" with scenarios {
  source = texture_of([
    "let x = 0.3 - 0.1 - 0.2",
    `if u < 0.2 { return rgb(fract(x), x % 2, floor(fract(x) * 4)) }`,
    `if u < 0.6 { return rgb(floor(u / 0.1) * 0.1 + u % 0.1, 1 + -u % -0.1, sqrt(1.7 % 0.1)) }`,
    "return rgb(-x % -2, 7 % 3, -1 % 4)",
  ])
  with_texture(source, () => {
    stdout = """
      pixel      red   green    blue
        0,0   1.0000  2.0000  3.0000
        1,0   0.5000  1.0000  0.0000
        2,0  -2.0000  1.0000  3.0000

      """
    expect run_command("in -s 3x1 --show colors -p 0,0 -p 1,0 -p 2,0") == CommandResult { stdout }
  })
}

test "a ramp made of floor and fract has no seam" with scenarios {
  source = texture_of([
    "let x = u * sin(pi / 4) - v * cos(pi / 4)",
    "return 0.55 + (floor(x) + smoothstep(0, 1, fract(x))) / 2",
  ])
  with_texture(source, () => {
    stdout = "Shimmer\n+--------+\n{"|        |\n".repeat(8)}+--------+\n" + """
      0 of 64 pixels shimmer. Mean 0.0008.

      Colors
      pixel     red   green    blue
        1,1  0.5500  0.5500  0.5500

      """
    expect run_command("in -s 8x8 --show shimmer --show colors -p 1,1") == CommandResult { stdout }
  })
}
