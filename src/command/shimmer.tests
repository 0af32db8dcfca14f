// Runs the command, to test the smooth preview, the shimmer map and the lines that it blames.
import server/scenarios { CommandResult, run_command }
import ../helpers { texture_of }
import ../main { with_texture }
import ../samples

test "the smooth preview averages clamped colors" with scenarios {
  with_texture(texture_of(["return rgb(step(0.3, u) * 40 - 20, 0.4, u)"]), () => {
    expect run_command("in -s 2x1 --color --show smooth") == CommandResult {
      stdout: "+--+\n|\u{1b}[48;2;105;102;64m \u{1b}[0m\u{1b}[48;2;255;102;191m \u{1b}[0m|\n+--+\n",
    }

    expect run_command("in -s 2x1 --show smooth") == CommandResult { stdout: "+--+\n|-+|\n+--+\n" }
  })
}

test "a hard edge shimmers, and its line is named" with scenarios {
  source = texture_of(["return step(0.3, u)"])
  with_texture(source, () => {
    stdout = """
      +----+
      | 1  |
      | 1  |
      +----+
      2 of 8 pixels shimmer. Mean 0.0441.
      line  pixels  source
         2       2  return step(0.3, u)

      """
    expect run_command("in -s 4x2 --show shimmer") == CommandResult { stdout }
  })
}

test "a softened edge doesn't shimmer" with scenarios {
  with_texture(texture_of(["let w = fwidth(u)", "return smoothstep(0.3 - w, 0.3 + w, u)"]), () => {
    expect run_command("in -s 5x3 --show shimmer") == CommandResult {
      stdout: "+-----+\n|     |\n|     |\n|     |\n+-----+\n0 of 15 pixels shimmer. Mean 0.0109.\n",
    }
  })
}

test "the lines with most pixels come first, and pixels with no line last" with scenarios {
  source = """
    fn stripes(t) \{
      return floor(t) % 2
    }
    fn texture(u, v) \{
      if v < 0.25 \{
        return abs(u * 4 - 1.5) * 2
      }
      if v < 0.5 \{
        return stripes(u * 9.3)
      }
      if v < 0.75 \{
        return (u % 0.11) * 9
      }
      let sum = 0
      for i in 0..u * 2.7 \{
        sum += 0.45
      }
      return sum - 0.45
    }
    """
  with_texture(source, () => {
    stdout = """
      +----+
      | 4  |
      |5555|
      |2 14|
      | 2  |
      +----+
      9 of 16 pixels shimmer. Mean 0.2476.
      line  pixels  source
         2       4  return floor(t) % 2
        12       3  return (u % 0.11) * 9
        15       1  for i in 0..u * 2.7 \{
         -       1

      """
    expect run_command("in -s 4x4 -b 3x3 --show shimmer") == CommandResult { stdout }
  })
}

test "the table breaks ties by line, and its counts have commas" with scenarios {
  source = texture_of([
    "\tif v > 0.75 \{\treturn step(0.5, fract(u * 1000)) }  ",
    `if v < 0.25 { return step(0.5, fract(u * 1000)) }`,
    "return floor(u * 2000) % 2",
  ])
  with_texture("\n".repeat(997) + source, () => {
    expect run_command("in -s 1000x4 --show shimmer").stdout.lines()[6..].join("\n") == """
      4,000 of 4,000 pixels shimmer. Mean 0.4706.
      line  pixels  source
      1001   2,000  return floor(u * 2000) % 2
       999   1,000  if v > 0.75 \{  return step(0.5, fract(u * 1000)) }
      1000   1,000  if v < 0.25 \{ return step(0.5, fract(u * 1000)) }
      """
  })
}

test "a pixel that stops in any run is marked, and left out of the total" with scenarios {
  source = texture_of(["let a = sqrt(u - 0.05)", "let b = 1 / (u - 0.875)", "return step(0.55, u)"])
  with_texture(source, () => {
    stdout = """
      Preview, 4x1 pixels
      +----+
      |  @!|
      +----+

      Smooth preview
      +----+
      |! %!|
      +----+

      Shimmer
      +----+
      |! 1!|
      +----+
      1 of 2 pixels shimmer. Mean 0.0882.
      line  pixels  source
         4       1  return step(0.55, u)

      """
    stderr = "lockstep: line 3: division by zero, at pixel 3,0\n"
      + "lockstep: line 2: square root of a negative number, at pixel 0,0 (shifted)\n"
    expect run_command("in -s 4x1 --show preview --show smooth --show shimmer")
      == CommandResult { exit_code: 1, stdout, stderr }
  })
}

test "if every pixel stops, there's no mean shimmer" with scenarios {
  with_texture(texture_of([`while u < 2 { v += 1 }`, "return v"]), () => {
    expect run_command("in -s 2x2 --max-steps 50 --show shimmer") == CommandResult {
      exit_code: 1,
      stdout: "+--+\n|!!|\n|!!|\n+--+\n0 of 0 pixels shimmer.\n",
      stderr: "lockstep: line 2: still running at the limit of --max-steps, at pixel 0,0 and 3 more\n",
    }
  })
}

test "each run has its own step limit, and only the ordinary one counts as work" with scenarios {
  source = texture_of(["if u < 0.3 \{", "  return 0", "}", "return rgb(0.2, 5, v)"])
  with_texture(source, () => {
    stdout = """
      Shimmer
      +----+
      | 1  |
      | 1  |
      +----+
      2 of 8 pixels shimmer. Mean 0.0441.
      line  pixels  source
         2       2  if u < 0.3 \{

      Idle share of each line
      line  steps   idle  waste                   source
         1                                        fn texture(u, v) \{
         2      2   0.0%                            if u < 0.3 \{
         3      1  75.0%  75.0%  ###############      return 0
         4                                          }
         5      1  25.0%  25.0%  #####              return rgb(0.2, 5, v)
         6                                        }
      In all, 25.0% idle: 8 of 32 pixel steps.

      Work wasted by branching, in 8x4 blocks
      +----+
      |@@@@|
      |@@@@|
      +----+
      Blank is never idle, and .:-=+*#%@ rises to 1 idle step.

      """
    expect run_command("in -s 4x2 --max-steps 3 --show shimmer --show lines --show waste")
      == CommandResult { stdout }
  })
}

test "asking for shimmer and smooth changes nothing in the other sections" (
  seed: u32,
  compares: Bool,
) with scenarios {
  others = "--show preview --show waste --show colors --show lines --show values"
  with_texture(samples.make_up(seed, compares, wavy: true).source, () => {
    plain = run_command("in -s 5x3 {others}")
    full = run_command("in -s 5x3 --show shimmer --show smooth {others}")
    expect plain.stdout.starts_with("Preview") and full.stdout.ends_with("\n\n{plain.stdout}")
    expect full.stderr.starts_with(plain.stderr)
    expect full.stderr.trim_prefix(plain.stderr).lines().all(line => line.ends_with(" (shifted)"))
  })
}

test "without comparisons, shimmer and smooth are the same for any block size" (seed: u32)
    with scenarios {
  command = "in -s 5x3 --color --show shimmer --show smooth"
  with_texture(samples.make_up(seed, compares: false, wavy: true).source, () => {
    alone = run_command("{command} -b 1x1")
    expect alone.stdout.contains("pixels shimmer")
    for block in ["2x2", "3x1", "8x4"] { expect run_command("{command} -b {block}") == alone }
  })
}
