// These tests run the real main on a simulated machine.
import server/scenarios { CommandResult, run_command, start_command }
import ./area { Side }
import ./helpers { texture_of }
import ./samples

const ramp = `fn texture(u, v) { return u }`

fn with_texture(source: Str, scene: fn()) {
  scenarios.run(main, autostart: false, files: [("in", source)], scene)
}

fn refusal(message: Str) -> CommandResult {
  CommandResult { exit_code: 2, stderr: "lockstep: {message}\n" }
}

test "the preview goes from dark to bright" with scenarios {
  with_texture(ramp, () => {
    expected = CommandResult { stdout: "+----------+\n| .:-=+*#%@|\n+----------+\n" }
    expect run_command("in --size 10x1 --show preview") == expected
    expect run_command("- --size 10x1 --show preview", input: ramp) == expected
    expect run_command("- --size 10x1 --show preview", input: "\u{feff}{ramp}") == expected
  })
}

test "by default the report has a preview, a map, colors and idle shares" with scenarios {
  with_texture(`fn texture(u, v) { if u < 0.5 { u = 0 } return u }`, () => {
    expect run_command("in -s 2x1 -b 2x1").stdout == """
      Preview, 2x1 pixels
      +--+
      | #|
      +--+

      Work wasted by branching, in 2x1 blocks
      +--+
      | @|
      +--+
      Blank is never idle, and .:-=+*#%@ rises to 1 idle step.

      Colors
      pixel     red   green    blue
        0,0  0.0000  0.0000  0.0000
        1,0  0.7500  0.7500  0.7500

      Idle share of each line
      line  steps   idle   waste                        source
         1      4  12.5%  100.0%  ####################  fn texture(u, v) \{ if u < 0.5 \{ u = 0 } return u }
      In all, 12.5% idle: 1 of 8 pixel steps.

      """
  })
}

test "helpers, loops and early exits are each counted on their own lines" with scenarios {
  source = """
    fn tint(p: vec, dim: bool) \{
      if dim \{ return p / 2 }
      return p
    }
    fn texture(u, v) \{
      let n = 0
      for i in 0..4 \{
        if i == 1 \{ continue }
        if i > u * 4 \{ break }
        n += 0.25
      }
      return tint(rgb(n, v, 1), v > 0.5)
    }
    """
  with_texture(source, () => {
    stdout = """
      Preview, 4x2 pixels
      +----+
      |---=|
      |----|
      +----+

      Work wasted by branching, in 4x2 blocks
      +----+
      |@@*=|
      |%%=-|
      +----+
      Blank is never idle, and .:-=+*#%@ rises to 25 idle steps.

      Colors
      pixel     red   green    blue
        0,0  0.2500  0.2500  1.0000
        3,0  0.7500  0.2500  1.0000
        2,1  0.2500  0.3750  0.5000
        0,1  0.1250  0.3750  0.5000
        3,1  0.3750  0.3750  0.5000

      Idle share of each line
      line  steps   idle  waste        source
         1                             fn tint(p: vec, dim: bool) \{
         2      8  43.8%  20.9%  ####    if dim \{ return p / 2 }
         3      4  50.0%  11.9%  ##      return p
         4      1   0.0%               }
         5                             fn texture(u, v) \{
         6      1   0.0%                 let n = 0
         7     12  20.8%  14.9%  ###     for i in 0..4 \{
         8      9  11.1%   6.0%  #         if i == 1 \{ continue }
         9     11  25.0%  16.4%  ###       if i > u * 4 \{ break }
        10      6  41.7%  14.9%  ###       n += 0.25
        11      8  31.3%  14.9%  ###     }
        12     10   0.0%                 return tint(rgb(n, v, 1), v > 0.5)
        13                             }
      In all, 23.9% idle: 134 of 560 pixel steps.

      """
    expect run_command("in -s 4x2 -b 4x2") == CommandResult { stdout }
  })
}

test "`and` and `or` switch off the pixels that don't need their right side" with scenarios {
  source = texture_of([
    "let d = u - 0.375",
    `if d != 0 and 1 / d > 3 { return 1 }`,
    `if d == 0 or 1 / d < 0 { return 0.5 }`,
    "return 0",
  ])
  with_texture("", () => {
    stdout = """
      Every pixel's x, y, red, green and blue
      0 0 0.5 0.5 0.5
      1 0 0.5 0.5 0.5
      2 0 1 1 1
      3 0 0 0 0

      Idle share of each line
      line  steps   idle  waste                source
         1                                     fn texture(u, v) \{
         2      2   0.0%                         let d = u - 0.375
         3      8  18.8%  27.3%  #####           if d != 0 and 1 / d > 3 \{ return 1 }
         4      9  36.1%  59.1%  ############    if d == 0 or 1 / d < 0 \{ return 0.5 }
         5      1  75.0%  13.6%  ###             return 0
         6                                     }
      In all, 27.5% idle: 22 of 80 pixel steps.

      """
    expect run_command("- -s 4x1 -b 4x1 --show values --show lines", input: source)
      == CommandResult { stdout }
  })
}

test "an odd-sized picture's edges get their differences, and the waste outside is told"
    with scenarios {
  source = texture_of([
    "let n = 0",
    `while n < u * 8 { n += 1 }`,
    "return rgb(dx(n), dy(n * v), fwidth(v))",
  ])
  with_texture(source, () => {
    stdout = """
      Colors
      pixel     red   green    blue
        0,0  2.0000  0.6667  0.3333
        2,0  3.0000  2.3333  0.3333
        1,1  2.0000  1.3333  0.3333
        0,2  2.0000  0.6667  0.3333
        2,2  3.0000  2.3333  0.3333

      Work wasted by branching, in 2x2 blocks
      +---+
      |* @|
      |* @|
      |* @|
      +---+
      Blank is never idle, and .:-=+*#%@ rises to 18 idle steps.
      Neighbors that run just outside the picture add 30 idle steps.
      Some of the waiting may be for neighbors just outside the picture.

      """
    expect run_command("in -s 3x3 -b 2x2 --show colors --show waste") == CommandResult { stdout }
  })
}

test "the preview can be in color" with scenarios {
  with_texture(texture_of(["return rgb(2, u, -1)"]), () => {
    expect run_command("in -s 1x1 --show preview --color").stdout
      == "+-+\n|\u{1b}[48;2;255;128;0m \u{1b}[0m|\n+-+\n"
  })
}

test "color values are neither clamped nor, in the full list, rounded" with scenarios {
  with_texture(texture_of(["return rgb(u / 3, 2, -v)"]), () => {
    expect run_command("in -s 2x1 --show values").stdout
      == "0 0 0.08333333333333333 2 -0.5\n1 0 0.25 2 -0.5\n"
    expect run_command("in -s 2x1 --show colors --pixel 0,0").stdout
      == "pixel     red   green     blue\n  0,0  0.0833  2.0000  -0.5000\n"
  })
}

// Gives x as red and y as green, in a 4x3 picture.
const grid = texture_of(["return rgb(floor(u * 4), floor(v * 3), 7)"])

test "each color is printed beside its own pixel's position" with scenarios {
  with_texture(grid, () => {
    var every_pixel = ""
    for y in 0..3 {
      for x in 0..4 { every_pixel.add("{x} {y} {x} {y} 7\n") }
    }

    expect run_command("in -s 4x3 -b 3x2 --show values").stdout == every_pixel
    expect run_command("in -s 4x3 --show colors").stdout == """
      pixel     red   green    blue
        0,0  0.0000  0.0000  7.0000
        3,0  3.0000  0.0000  7.0000
        2,1  2.0000  1.0000  7.0000
        0,2  0.0000  2.0000  7.0000
        3,2  3.0000  2.0000  7.0000

      """
    expect run_command("in -s 4x3 --show colors -p 1,2 -p 2,0").stdout
      .ends_with("blue\n  1,2  1.0000  2.0000  7.0000\n  2,0  2.0000  0.0000  7.0000\n")
  })
}

test "the preview and the map have their top row first" with scenarios {
  with_texture(texture_of([`if v > 0.5 { return u } return 0 + v + 0`]), () => {
    expect run_command("in -s 2x2 --show preview").stdout == "+--+\n|::|\n|:#|\n+--+\n"
    expect run_command("in -s 2x2 --show waste").stdout
      == "+--+\n|--|\n|@@|\n+--+\nBlank is never idle, and .:-=+*#%@ rises to 3 idle steps.\n"
  })
}

test "green looks brightest and blue darkest, and a channel counts only from 0 to 1"
    with scenarios {
  (color, shade) =
    each(("1, 0, 0", ":"), ("0, 1, 0", "#"), ("0, 0, 1", " "), ("9, 0, 0", ":"), ("-9, 1, 0", "#"))
  with_texture(texture_of(["return rgb({color})"]), () => {
    expect run_command("in -s 1x1 --show preview").stdout == "+-+\n|{shade}|\n+-+\n"
  })
}

test "a huge color value keeps its exponent" with scenarios {
  with_texture(texture_of(["return 1e300"]), () => {
    expect run_command("in -s 1x1 --show colors").stdout.ends_with("0,0  1e+300  1e+300  1e+300\n")
  })
}

test "an error stops only its own pixel, and the run exits with 1" with scenarios {
  with_texture(texture_of(["return 1 / (u - 0.25)"]), () => {
    stdout = """
      Preview, 2x1 pixels
      +--+
      |!@|
      +--+

      Colors
      pixel     red   green    blue
        0,0       -       -       -  stopped at line 2: division by zero
        1,0  2.0000  2.0000  2.0000

      """
    stderr = "lockstep: line 2: division by zero, at pixel 0,0\n"
    expect run_command("in -s 2x1 --show preview --show colors")
      == CommandResult { exit_code: 1, stdout, stderr }
    expect run_command("in -s 2x1 --show values").stdout
      == "0 0 stopped at line 2: division by zero\n1 0 2 2 2\n"
    expect run_command("in -s 2x1 --show preview --color").stdout.contains("|!\u{1b}[")
  })
}

test "a request to a switched-off neighbor is marked and reported" with scenarios {
  with_texture(texture_of([`if u < 0.25 { return 1 }`, "return dx(u)"]), () => {
    expect run_command("in -s 4x1 --show preview") == CommandResult {
      exit_code: 1,
      stdout: "+----+\n|@?::|\n+----+\n",
      stderr: "lockstep: line 3: dx needs a neighbor that is switched off because it has "
        + "returned, at pixel 1,0\n",
    }
  })
}

test "a neighbor in another pass of a loop is reported, and the other pixels go on" with scenarios {
  source = texture_of([
    "for i in 0..2 \{",
    `  if i != floor(u * 4) { continue }`,
    "  v = dx(u)",
    "}",
    "return dx(u * u)",
  ])
  with_texture(source, () => {
    stdout = """
      0 0 stopped at line 4: dx needs a neighbor that is switched off on another path
      1 0 stopped at line 4: dx needs a neighbor that is switched off because it stopped at line 4
      2 0 0.375 0.375 0.375
      3 0 0.375 0.375 0.375

      """
    stderr = "lockstep: line 4: dx needs a neighbor that is switched off on another path, "
      + "at pixel 0,0\n"
      + "lockstep: line 4: dx needs a neighbor that is switched off because it stopped at line 4, "
      + "at pixel 1,0\n"
    expect run_command("in -s 4x1 --show values") == CommandResult { exit_code: 1, stdout, stderr }
  })
}

test "a neighbor in another block is reported, with advice" with scenarios {
  with_texture(texture_of(["return rgb(dx(u) * 4, v, 0)"]), () => {
    (upper, lower) = ("\u{1b}[48;2;255;64;0m \u{1b}[0m", "\u{1b}[48;2;255;191;0m \u{1b}[0m")
    expect run_command("in -s 4x2 -b 3x2 --color --show preview") == CommandResult {
      exit_code: 1,
      stdout: "+----+\n|{upper}{upper}??|\n|{lower}{lower}??|\n+----+\n",
      stderr: "lockstep: line 2: dx needs a neighbor that is in another block (give --block even "
        + "sides), at pixel 2,0 and 3 more\n",
    }
  })
}

test "a pixel that runs out of steps has no color in the table" with scenarios {
  with_texture(texture_of([`while u > 0.5 { v += 1 }`, "return rgb(u, -v, 2)"]), () => {
    stdout = """
      pixel     red    green    blue
        0,0  0.2500  -0.5000  2.0000
        1,0       -        -       -  stopped at line 2: still running at the limit of --max-steps

      """
    stderr = "lockstep: line 2: still running at the limit of --max-steps, at pixel 1,0\n"
    expect run_command("in -s 2x1 --max-steps 20 --show colors")
      == CommandResult { exit_code: 1, stdout, stderr }
  })
}

test "each kind of error is marked and reported, in a color preview too" with scenarios {
  with_texture(texture_of(["v = sqrt(u - 0.5)", "return dx(u)"]), () => {
    expect run_command("in -s 2x2 --show preview --color") == CommandResult {
      exit_code: 1,
      stdout: "+--+\n|!?|\n|!?|\n+--+\n",
      stderr: "lockstep: line 2: square root of a negative number, at pixel 0,0 and 1 more\n"
        + "lockstep: line 3: dx needs a neighbor that is switched off because it stopped at line 2, "
        + "at pixel 1,0 and 1 more\n",
    }
  })
}

test "a texture that can't be read or compiled is refused" with scenarios {
  with_texture(texture_of(["return w"]), () => {
    expect run_command("in") == refusal("line 2: there's no variable `w` here")
    expect run_command("x") == refusal(`"x": no such file or folder`)
    scenarios.write_file("binary", [u8(0xff)])
    expect run_command("binary") == refusal("line 1: this isn't UTF-8 text")
    scenarios.write_file("latin1", concat([ramp, "\n\n# 45", [u8(0xb0)], "\n"]))
    expect run_command("latin1") == refusal("line 3: this isn't UTF-8 text")
  })
}

test "a comment ends at a carriage return" with scenarios {
  with_texture(texture_of(["u = 1 # white\r  u = 0.5", "return u"]), () => {
    expect run_command("in -s 1x1 --show values").stdout == "0 0 0.5 0.5 0.5\n"
  })
}

test "a mistake in types has its line, where lines end with CR LF" with scenarios {
  source = texture_of(["let p = vec(u, v, 0)", `if p { return 1 }`, "return 0"])
  with_texture(source.replace("\n", "\r\n"), () => {
    expect run_command("in") == refusal("line 3: expected a bool, but this is a vec")
  })
}

table LineEnding | text: Str {
  lf             | "\n"
  cr_lf          | "\r\n"
  cr             | "\r"
}

type LineEndings = List<LineEnding> where it.size >= 1

// Ends the lines with each of these in turn. No line is empty, so a CR and an LF never meet.
fn joined(lines: [Text], endings: LineEndings) -> Text {
  List.filled_by(lines.size, index => lines[index] + endings[index % endings.size].text).join("")
}

test "the report is the same however the lines end" (seed: u32, endings: LineEndings)
    with scenarios {
  lines = samples.make_up(seed, compares: true).source.lines().map(line => "{line} # a comment")
  with_texture(joined(lines, [:lf]), () => {
    expected = run_command("in -s 4x2")
    expect expected.stdout.contains("In all")
    expect run_command("- -s 4x2", input: joined(lines, endings)) == expected
  })
}

// There's one for each stage that can refuse a source: decoding, tokens, grammar, names and types.
const faulty_lines: List<List<u8>> = [
  concat(["# ", [u8(0xb0)]]),
  concat(["# ", [u8(0xe2), 0x82]]),
  concat(["$"]),
  concat(["let 5"]),
  concat(["u = nowhere"]),
  concat(["u = true"]),
]

test "any mistake is reported with its line" (seed: u32, position: u16, ending: LineEnding)
    with scenarios {
  lines = samples.make_up(seed, compares: true).source.lines().map(line => "{line} # é")
  openings = List.filled_by(lines.size, index => index).filter(index => lines[index].contains("\{"))
  above = openings[position % openings.size] + 1
  with_texture("", () => {
    for faulty in faulty_lines {
      input = concat([
        joined(lines[..above], [ending]),
        faulty,
        ending.text,
        joined(lines[above..], [ending]),
      ])
      refused = run_command("-", input: input)
      expect refused.exit_code == 2 and refused.stdout == ""
      expect refused.stderr.starts_with("lockstep: line {above + 1}: ")
    }
  })
}

test "an option that's out of range is refused" with scenarios {
  with_texture(ramp, () => {
    for option in [
      "--size 0x4",
      "--size 8",
      "--block 2x-2",
      "--block 2x99999999999",
      "--max-steps 0",
      "--pixel 64,0",
      "--pixel 0,32",
      "--pixel 3",
      "--show all",
    ] {
      refused = run_command("in {option}")
      expect refused.exit_code == 2 and refused.stdout == ""
      expect refused.stderr.contains(option.cut(' ').0)
    }
  })
}

test "a reader that goes away ends the tool with 141" with scenarios {
  with_texture(ramp, () => {
    process = start_command("in")
    process.close_output()
    expect process.wait_for_exit(1m) == 141
  })
}

test "the smooth preview averages clamped colors" with scenarios {
  with_texture(texture_of(["return rgb(step(0.3, u) * 40 - 20, 0.4, u)"]), () => {
    expect run_command("in -s 2x1 --color --show smooth") == CommandResult {
      stdout: "+--+\n|\u{1b}[48;2;105;102;64m \u{1b}[0m\u{1b}[48;2;255;102;191m \u{1b}[0m|\n+--+\n",
    }

    expect run_command("in -s 2x1 --show smooth") == CommandResult { stdout: "+--+\n|-+|\n+--+\n" }
  })
}

test "a pixel that stops only when shifted is listed once, after the others" with scenarios {
  source = texture_of([
    "let a = sqrt(abs(u - 0.25) - 0.05)",
    "let b = log(abs(u - 0.02) - 0.02)",
    "let c = sqrt(0.95 - u)",
    "return 1 / (0.875 - u)",
  ])
  with_texture(source, () => {
    expect run_command("in -s 4x2 --show smooth") == CommandResult {
      exit_code: 1,
      stdout: "+----+\n|!!@!|\n|!!@!|\n+----+\n",
      stderr: """
        lockstep: line 5: division by zero, at pixel 3,0 and 1 more
        lockstep: line 2: square root of a negative number, at pixel 1,0 and 1 more (shifted)
        lockstep: line 3: logarithm of zero or a negative number, at pixel 0,0 and 1 more (shifted)

        """,
    }
  })
}

test "a shifted run's error counts only if a section needs that run" with scenarios {
  with_texture(texture_of(["return sqrt(u - 0.1)"]), () => {
    expect run_command("in -s 1x1") is CommandResult { exit_code: 0, stderr: "", .. }
    expect run_command("in -s 1x1 --show smooth").exit_code == 1
  })
}

test "a softened edge doesn't shimmer" with scenarios {
  with_texture(texture_of(["let w = fwidth(u)", "return smoothstep(0.3 - w, 0.3 + w, u)"]), () => {
    expect run_command("in -s 5x3 --show shimmer") == CommandResult {
      stdout: "+-----+\n|     |\n|     |\n|     |\n+-----+\n0 of 15 pixels shimmer. Mean 0.0109.\n",
    }
  })
}

test "if every pixel stops, there's no mean shimmer" with scenarios {
  with_texture(texture_of([`while u < 2 { v += 1 }`, "return v"]), () => {
    expect run_command("in -s 2x2 --max-steps 50 --show shimmer") == CommandResult {
      exit_code: 1,
      stdout: "+--+\n|!!|\n|!!|\n+--+\n0 of 0 pixels shimmer.\n",
      stderr: "lockstep: line 2: still running at the limit of --max-steps, at pixel 0,0 and 3 more\n",
    }
  })
}

test "a hard edge shimmers, and its line is named" with scenarios {
  source = texture_of(["return step(0.3, u)"])
  with_texture(source, () => {
    stdout = """
      +----+
      | 1  |
      | 1  |
      +----+
      2 of 8 pixels shimmer. Mean 0.0441.
      line  pixels  source
         2       2  return step(0.3, u)

      """
    expect run_command("in -s 4x2 --show shimmer") == CommandResult { stdout }
  })
}

test "the lines with most pixels come first, and pixels with no line last" with scenarios {
  source = """
    fn stripes(t) \{
      return floor(t) % 2
    }
    fn texture(u, v) \{
      if v < 0.25 \{
        return abs(u * 4 - 1.5) * 2
      }
      if v < 0.5 \{
        return stripes(u * 9.3)
      }
      if v < 0.75 \{
        return (u % 0.11) * 9
      }
      let sum = 0
      for i in 0..u * 2.7 \{
        sum += 0.45
      }
      return sum - 0.45
    }
    """
  with_texture(source, () => {
    stdout = """
      +----+
      | 4  |
      |5555|
      |2 14|
      | 2  |
      +----+
      9 of 16 pixels shimmer. Mean 0.2476.
      line  pixels  source
         2       4  return floor(t) % 2
        12       3  return (u % 0.11) * 9
        15       1  for i in 0..u * 2.7 \{
         -       1

      """
    expect run_command("in -s 4x4 -b 3x3 --show shimmer") == CommandResult { stdout }
  })
}

test "a pixel that stops in any run is marked, and left out of the total" with scenarios {
  source = texture_of(["let a = sqrt(u - 0.05)", "let b = 1 / (u - 0.875)", "return step(0.55, u)"])
  with_texture(source, () => {
    stdout = """
      Preview, 4x1 pixels
      +----+
      |  @!|
      +----+

      Smooth preview
      +----+
      |! %!|
      +----+

      Shimmer
      +----+
      |! 1!|
      +----+
      1 of 2 pixels shimmer. Mean 0.0882.
      line  pixels  source
         4       1  return step(0.55, u)

      """
    stderr = "lockstep: line 3: division by zero, at pixel 3,0\n"
      + "lockstep: line 2: square root of a negative number, at pixel 0,0 (shifted)\n"
    expect run_command("in -s 4x1 --show preview --show smooth --show shimmer")
      == CommandResult { exit_code: 1, stdout, stderr }
  })
}

test "a neighbor that's switched off in a shifted run doesn't answer from another" with scenarios {
  source = texture_of(["if u < 0.1 \{", "  return 0", "}", "return 0.35 + dx(u)"])
  with_texture(source, () => {
    stdout = """
      Preview, 4x2 pixels
      +----+
      |****|
      |****|
      +----+

      Shimmer
      +----+
      |2?  |
      |2?  |
      +----+
      2 of 6 pixels shimmer. Mean 0.0824.
      line  pixels  source
         2       2  if u < 0.1 \{

      """
    stderr = "lockstep: line 5: dx needs a neighbor that is switched off because it has returned, "
      + "at pixel 1,0 and 1 more (shifted)\n"
    expect run_command("in -s 4x2 --show preview --show shimmer")
      == CommandResult { exit_code: 1, stdout, stderr }
  })
}

test "each run has its own step limit, and only the ordinary one counts as work" with scenarios {
  source = texture_of(["if u < 0.3 \{", "  return 0", "}", "return rgb(0.2, 5, v)"])
  with_texture(source, () => {
    stdout = """
      Shimmer
      +----+
      | 1  |
      | 1  |
      +----+
      2 of 8 pixels shimmer. Mean 0.0441.
      line  pixels  source
         2       2  if u < 0.3 \{

      Idle share of each line
      line  steps   idle  waste                   source
         1                                        fn texture(u, v) \{
         2      2   0.0%                            if u < 0.3 \{
         3      1  75.0%  75.0%  ###############      return 0
         4                                          }
         5      1  25.0%  25.0%  #####              return rgb(0.2, 5, v)
         6                                        }
      In all, 25.0% idle: 8 of 32 pixel steps.

      Work wasted by branching, in 8x4 blocks
      +----+
      |@@@@|
      |@@@@|
      +----+
      Blank is never idle, and .:-=+*#%@ rises to 1 idle step.

      """
    expect run_command("in -s 4x2 --max-steps 3 --show shimmer --show lines --show waste")
      == CommandResult { stdout }
  })
}

test "the table breaks ties by line, and its counts have commas" with scenarios {
  source = texture_of([
    "\tif v > 0.75 \{\treturn step(0.5, fract(u * 1000)) }  ",
    `if v < 0.25 { return step(0.5, fract(u * 1000)) }`,
    "return floor(u * 2000) % 2",
  ])
  with_texture("\n".repeat(997) + source, () => {
    expect run_command("in -s 1000x4 --show shimmer").stdout.lines()[6..].join("\n") == """
      4,000 of 4,000 pixels shimmer. Mean 0.4706.
      line  pixels  source
      1001   2,000  return floor(u * 2000) % 2
       999   1,000  if v > 0.75 \{  return step(0.5, fract(u * 1000)) }
      1000   1,000  if v < 0.25 \{ return step(0.5, fract(u * 1000)) }
      """
  })
}

test "asking for shimmer and smooth changes nothing in the other sections" (
  seed: u32,
  compares: Bool,
) with scenarios {
  others = "--show preview --show waste --show colors --show lines --show values"
  with_texture(samples.make_up(seed, compares, wavy: true).source, () => {
    plain = run_command("in -s 5x3 {others}")
    full = run_command("in -s 5x3 --show shimmer --show smooth {others}")
    expect plain.stdout.starts_with("Preview") and full.stdout.ends_with("\n\n{plain.stdout}")
    expect full.stderr.starts_with(plain.stderr)
    expect full.stderr.trim_prefix(plain.stderr).lines().all(line => line.ends_with(" (shifted)"))
  })
}

test "without comparisons, shimmer and smooth are the same for any block size" (seed: u32)
    with scenarios {
  command = "in -s 5x3 --color --show shimmer --show smooth"
  with_texture(samples.make_up(seed, compares: false, wavy: true).source, () => {
    alone = run_command("{command} -b 1x1")
    expect alone.stdout.contains("pixels shimmer")
    for block in ["2x2", "3x1", "8x4"] { expect run_command("{command} -b {block}") == alone }
  })
}

test "a crop's preview says where it is, and its colors are of its corners and center"
    with scenarios {
  with_texture(texture_of(["return rgb(u, v, 0.25)"]), () => {
    stdout = """
      Preview, 4x3 pixels at 3,1 of 8x4
      +----+
      |-===|
      |++**|
      |###%|
      +----+

      Colors
      pixel     red   green    blue
        3,1  0.4375  0.3750  0.2500
        6,1  0.8125  0.3750  0.2500
        5,2  0.6875  0.6250  0.2500
        3,3  0.4375  0.8750  0.2500
        6,3  0.8125  0.8750  0.2500

      """
    expect run_command("in -s 8x4 --crop 3,1,4x3 --show preview --show colors")
      == CommandResult { stdout }
  })
}

test "blocks stay where they are, and are cut to fit a crop" with scenarios {
  with_texture(texture_of(["if u < 0.25 \{", "  return 0", "}", "return u"]), () => {
    stdout = """
      Work wasted by branching, in 6x2 blocks
      +-----+
      |@@@  |
      |@@@  |
      +-----+
      Blank is never idle, and .:-=+*#%@ rises to 1 idle step.

      Idle share of each line
      line  steps   idle  waste                 source
         1                                      fn texture(u, v) \{
         2      8   0.0%                          if u < 0.25 \{
         3      2  66.7%  66.7%  #############      return 0
         4                                        }
         5      4  20.0%  33.3%  #######          return u
         6                                      }
      In all, 16.7% idle: 6 of 36 pixel steps.

      """
    expect run_command("in -s 16x4 --crop 3,1,5x2 -b 6x2 --show waste --show lines")
      == CommandResult { stdout }
  })
}

test "an error in a crop is listed by its place in the whole picture" with scenarios {
  with_texture(texture_of(["return sqrt(u - 0.25)"]), () => {
    stdout = """
      Preview, 3x1 pixels at 1,1 of 8x2
      +---+
      |!:=|
      +---+

      Colors
      pixel     red   green    blue
        3,1  0.4330  0.4330  0.4330

      """
    stderr = "lockstep: line 2: square root of a negative number, at pixel 1,1\n"
    expect run_command("in -s 8x2 --crop 1,1,3x1 --show preview --show colors -p 3,1")
      == CommandResult { exit_code: 1, stdout, stderr }
  })
}

test "an error outside a crop doesn't count" with scenarios {
  with_texture(texture_of(["let a = sqrt(u - 0.25)", "return rgb(u, v, 1)"]), () => {
    stdout = """
      5 1 0.6875 0.75 1
      6 1 0.8125 0.75 1

      """
    expect run_command("in -s 8x2 --crop 5,1,2x1 --show values") == CommandResult { stdout }
  })
}

test "a crop of a huge picture shimmers as the picture does there" with scenarios {
  with_texture(texture_of(["return floor(u * 70000 + v * 9000) % 2"]), () => {
    stdout = """
      Smooth preview
      +------+
      |.=@ +#|
      | *# #+|
      +------+

      Shimmer
      +------+
      |14  42|
      | 32 24|
      +------+
      8 of 12 pixels shimmer. Mean 0.2157.
      line  pixels  source
         2       8  return floor(u * 70000 + v * 9000) % 2

      """
    expect run_command("in -s 100000x60000 --crop 50001,301,6x2 --show smooth --show shimmer")
      == CommandResult { stdout }
  })
}

test "a crop's pixels keep their neighbors" with scenarios {
  with_texture(texture_of(["return dx(u * u) * 4 + dy(v)"]), () => {
    stdout = """
      4 2 0.875 0.875 0.875
      5 2 0.875 0.875 0.875
      6 2 1.125 1.125 1.125
      7 2 1.125 1.125 1.125
      4 3 0.875 0.875 0.875
      5 3 0.875 0.875 0.875
      6 3 1.125 1.125 1.125
      7 3 1.125 1.125 1.125

      """
    expect run_command("in -s 8x4 --crop 4,2,4x2 --show values") == CommandResult { stdout }
  })
}

test "a neighbor just outside a crop answers, and its own error isn't listed" with scenarios {
  with_texture(texture_of(["let d = dx(u * u) * 4 + dy(v)", "return d + 0 / (u - 0.5625)"]), () => {
    expect run_command("in -s 8x4 --crop 5,1,2x2 --show values") == CommandResult {
      stdout: "5 1 0.875 0.875 0.875\n6 1 1.125 1.125 1.125\n"
        + "5 2 0.875 0.875 0.875\n6 2 1.125 1.125 1.125\n",
    }
  })
}

test "a switched-off neighbor just outside a crop is reported, and its waste is told"
    with scenarios {
  with_texture(texture_of(["let a = sqrt(u - 0.25)", "return dx(u)"]), () => {
    expect run_command("in -s 4x2 --crop 1,0,1x2 --show waste") == CommandResult {
      exit_code: 1,
      stdout: "+-+\n| |\n| |\n+-+\nNeighbors that run just outside the crop add 4 idle steps.\n",
      stderr: "lockstep: line 3: dx needs a neighbor outside the crop that is switched off "
        + "because it stopped at line 2, at pixel 1,0 and 1 more\n",
    }
  })
}

test "a crop of the whole picture changes only the preview's heading, and what it's called" (
  seed: u32,
  compares: Bool,
) with scenarios {
  command = "in -s 5x3 -b 3x2 {Section.all.map(section => "--show {section.name}").join(" ")}"
  with_texture(samples.make_up(seed, compares, wavy: true).source, () => {
    whole = run_command(command)
    stdout = "Preview, 5x3 pixels at 0,0 of 5x3"
      + whole.stdout.trim_prefix("Preview, 5x3 pixels").replace("the picture", "the crop")
    stderr = whole.stderr.replace("the picture", "the crop")
    expect run_command("{command} --crop 0,0,5x3") == CommandResult { ..whole, stdout, stderr }
  })
}

test "a crop that's malformed, empty or not inside the picture is refused" with scenarios {
  with_texture(ramp, () => {
    for crop in [
      "4x3", "3,4x3", "3,1", "3,1,4", "3,1,4,3", "3,1,1,4x3", "3,1,4x3,", ",1,4x3", "-1,1,4x3",
      "3,1.0,4x3", "3,1,0x3", "3,1,4x0", "5,0,4x4", "0,1,8x4", "8,0,1x1", "0,4,1x1",
      "72057594037927936,0,2147483647x1", "0,99999999999999999999,1x1", "5,0,4x4 -p 0,0",
    ] {
      refused = run_command("in -s 8x4 --crop {crop}")
      expect refused.exit_code == 2 and refused.stdout == ""
      expect refused.stderr.lines()[0].contains("--crop")
    }
  })
}

test "a --pixel is refused just if it's outside the crop" with scenarios {
  with_texture(ramp, () => {
    for y in 0..=4 {
      for x in 0..=8 {
        ran = run_command("in -s 8x4 --crop 3,1,4x2 -p {x},{y}")
        if 3 <= x <= 6 and 1 <= y <= 2 {
          expect ran.exit_code == 0 and ran.stdout.contains("{x},{y}  {(F64(x) + 0.5) / 8.0}")
        } else {
          expect ran.exit_code == 2 and ran.stdout == ""
          expect ran.stderr == "lockstep: --pixel is outside the crop (see --help)\n"
        }
      }
    }

    refused = run_command("in -s 8x4 --crop 3,1,4x3 -p 2,1")
    expect refused.exit_code == 2 and refused.stdout == "" and refused.stderr.contains("--pixel")
  })
}

test "a ramp made of floor and fract has no seam" with scenarios {
  source = texture_of([
    "let x = u * sin(pi / 4) - v * cos(pi / 4)",
    "return 0.55 + (floor(x) + smoothstep(0, 1, fract(x))) / 2",
  ])
  with_texture(source, () => {
    stdout = "Shimmer\n+--------+\n{"|        |\n".repeat(8)}+--------+\n" + """
      0 of 64 pixels shimmer. Mean 0.0008.

      Colors
      pixel     red   green    blue
        1,1  0.5500  0.5500  0.5500

      """
    expect run_command("in -s 8x8 --show shimmer --show colors -p 1,1") == CommandResult { stdout }
  })
}

test "fract and % are in floor's period, on either side of its edge" with scenarios {
  source = texture_of([
    "let x = 0.3 - 0.1 - 0.2",
    `if u < 0.2 { return rgb(fract(x), x % 2, floor(fract(x) * 4)) }`,
    `if u < 0.6 { return rgb(floor(u / 0.1) * 0.1 + u % 0.1, 1 + -u % -0.1, sqrt(1.7 % 0.1)) }`,
    "return rgb(-x % -2, 7 % 3, -1 % 4)",
  ])
  with_texture(source, () => {
    stdout = """
      pixel      red   green    blue
        0,0   1.0000  2.0000  3.0000
        1,0   0.5000  1.0000  0.0000
        2,0  -2.0000  1.0000  3.0000

      """
    expect run_command("in -s 3x1 --show colors -p 0,0 -p 1,0 -p 2,0") == CommandResult { stdout }
  })
}

test "a range with a third dot is refused" with scenarios {
  source = texture_of(["let sum = 0", "for i in 1...5 \{", "  sum += 0.1", "}", "return sum"])
  with_texture(source, () => {
    expect run_command("in -s 2x1")
      == refusal("line 3: too many dots: a range is written with `..`, as in `0..8`")
  })
}

test "a range's ends may have points, and a comment any dots" with scenarios {
  source = texture_of([
    "# Wait for it...",
    "let a = 0",
    "let b = 0",
    `for i in 0.. .5 { a += 1 }`,
    `for i in 0.5..2.5 { b += i }`,
    "return rgb(a, b, .5)",
  ])
  with_texture(source, () => {
    expect run_command("in -s 1x1 --show values") == CommandResult { stdout: "0 0 1 2 0.5\n" }
  })
}

test "the map says that a crop may be waiting for neighbors outside it" with scenarios {
  with_texture(texture_of([`if u < 0.1 { for i in 0..100 { } }`, "return dy(v)"]), () => {
    stdout = """
      +---+
      |@@@|
      |@@@|
      +---+
      Blank is never idle, and .:-=+*#%@ rises to 404 idle steps.
      Some of the waiting may be for neighbors just outside the crop.

      """
    expect run_command("in -s 8x2 --crop 1,0,3x2 --show waste") == CommandResult { stdout }
  })
}

test "a neighbor outside a crop can stop a pixel, and the error and the legend name the crop"
    with scenarios {
  with_texture(texture_of(["return dx(sqrt(u - 0.1))"]), () => {
    stdout = """
      Preview, 3x2 pixels at 1,0 of 8x2
      +---+
      |?..|
      |?..|
      +---+

      Work wasted by branching, in 8x4 blocks
      +---+
      |@  |
      |@  |
      +---+
      Blank is never idle, and .:-=+*#%@ rises to 1 idle step.
      Neighbors that run just outside the crop add 4 idle steps.
      Some of the waiting may be for neighbors just outside the crop.

      """
    stderr = "lockstep: line 2: dx needs a neighbor outside the crop that is switched off because "
      + "it stopped at line 2, at pixel 1,0 and 1 more\n"
    expect run_command("in -s 8x2 --crop 1,0,3x2 --show preview --show waste")
      == CommandResult { exit_code: 1, stdout, stderr }
  })
}

test "an error says that the missing neighbor is outside the picture" with scenarios {
  with_texture(texture_of(["return dx(sqrt(min(u - 0.2, 1 - u)))"]), () => {
    stdout = """
      Every pixel's x, y, red, green and blue
      0 0 stopped at line 2: square root of a negative number
      1 0 stopped at line 2: dx needs a neighbor that is switched off because it stopped at line 2
      2 0 stopped at line 2: dx needs a neighbor outside the picture that is switched off because it stopped at line 2

      Work wasted by branching, in 8x4 blocks
      +---+
      |@  |
      +---+
      Blank is never idle, and .:-=+*#%@ rises to 1 idle step.
      Neighbors that run just outside the picture add 3 idle steps.
      Some of the waiting may be for neighbors just outside the picture.

      """
    stderr = "lockstep: line 2: square root of a negative number, at pixel 0,0\n"
      + "lockstep: line 2: dx needs a neighbor that is switched off because it stopped at line 2, "
      + "at pixel 1,0\n"
      + "lockstep: line 2: dx needs a neighbor outside the picture that is switched off because it "
      + "stopped at line 2, at pixel 2,0\n"
    expect run_command("in -s 3x1 --show values --show waste")
      == CommandResult { exit_code: 1, stdout, stderr }
  })
}

test "an error says that the other block is outside the picture" with scenarios {
  with_texture(texture_of(["return fwidth(u)"]), () => {
    reason = "a neighbor outside the picture that is in another block (give --block even sides)"
    expect run_command("in -s 5x3 -b 5x3").stderr == """
      lockstep: line 2: dx needs {reason}, at pixel 4,0 and 2 more
      lockstep: line 2: dy needs {reason}, at pixel 0,2 and 3 more

      """
  })
}

test "a shifted run's error says that the neighbor is outside the crop" with scenarios {
  with_texture(texture_of([`if u < 0.1 { return 0 }`, "return 0.35 + dx(u)"]), () => {
    stdout = """
      Smooth preview
      +---+
      |?**|
      |?**|
      +---+

      Shimmer
      +---+
      |?  |
      |?  |
      +---+
      0 of 4 pixels shimmer. Mean 0.0000.

      """
    stderr = "lockstep: line 3: dx needs a neighbor outside the crop that is switched off because "
      + "it has returned, at pixel 1,0 and 1 more (shifted)\n"
    expect run_command("in -s 4x2 --crop 1,0,3x2 --show smooth --show shimmer")
      == CommandResult { exit_code: 1, stdout, stderr }
  })
}

const too_large = refusal(
  "won't draw more than 67,108,864 pixels (8192x8192): use --crop to draw fewer (see --help)"
)

test "a picture that's too large to draw is refused" with scenarios {
  with_texture(ramp, () => {
    expect run_command("in -s 8193x8192 --show lines") == too_large
  })
}

// There's no file x, so a size that's allowed gets as far as looking for it, and no further.
test "a picture or a crop is refused at once, just if it has more pixels than the limit" (
  width: Side,
) with scenarios {
  with_texture(ramp, () => {
    for across in [width, 1 + width % 20_000, 8192] {
      for down in [67_108_864 / across, 67_108_864 / across + 1, 2_147_483_647] {
        if down == 0 { continue }
        expected = if across * down > 67_108_864 {
          too_large
        } else {
          refusal(`"x": no such file or folder`)
        }

        expect run_command("x -s {across}x{down}") == expected
        expect run_command("x -s 2147483647x2147483647 --crop 0,0,{down}x{across}") == expected
      }
    }
  })
}
