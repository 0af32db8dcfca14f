// Runs the command, to test how the pixels that stop are marked and listed.
import server/scenarios { CommandResult, run_command }
import ../helpers { texture_of }
import ../main { with_texture }

test "an error stops only its own pixel, and the run exits with 1" with scenarios {
  with_texture(texture_of(["return 1 / (u - 0.25)"]), () => {
    stdout = """
      Preview, 2x1 pixels
      +--+
      |!@|
      +--+

      Colors
      pixel     red   green    blue
        0,0       -       -       -  stopped at line 2: division by zero
        1,0  2.0000  2.0000  2.0000

      """
    stderr = "lockstep: line 2: division by zero, at pixel 0,0\n"
    expect run_command("in -s 2x1 --show preview --show colors")
      == CommandResult { exit_code: 1, stdout, stderr }
    expect run_command("in -s 2x1 --show values").stdout
      == "0 0 stopped at line 2: division by zero\n1 0 2 2 2\n"
    expect run_command("in -s 2x1 --show preview --color").stdout.contains("|!\u{1b}[")
  })
}

test "a pixel that runs out of steps has no color in the table" with scenarios {
  with_texture(texture_of([`while u > 0.5 { v += 1 }`, "return rgb(u, -v, 2)"]), () => {
    stdout = """
      pixel     red    green    blue
        0,0  0.2500  -0.5000  2.0000
        1,0       -        -       -  stopped at line 2: still running at the limit of --max-steps

      """
    stderr = "lockstep: line 2: still running at the limit of --max-steps, at pixel 1,0\n"
    expect run_command("in -s 2x1 --max-steps 20 --show colors")
      == CommandResult { exit_code: 1, stdout, stderr }
  })
}

test "each kind of error is marked and reported, in a color preview too" with scenarios {
  with_texture(texture_of(["v = sqrt(u - 0.5)", "return dx(u)"]), () => {
    expect run_command("in -s 2x2 --show preview --color") == CommandResult {
      exit_code: 1,
      stdout: "+--+\n|!?|\n|!?|\n+--+\n",
      stderr: "lockstep: line 2: square root of a negative number, at pixel 0,0 and 1 more\n"
        + "lockstep: line 3: dx needs a neighbor that is switched off because it stopped at line 2, "
        + "at pixel 1,0 and 1 more\n",
    }
  })
}

test "a request to a switched-off neighbor is marked and reported" with scenarios {
  with_texture(texture_of([`if u < 0.25 { return 1 }`, "return dx(u)"]), () => {
    expect run_command("in -s 4x1 --show preview") == CommandResult {
      exit_code: 1,
      stdout: "+----+\n|@?::|\n+----+\n",
      stderr: "lockstep: line 3: dx needs a neighbor that is switched off because it has "
        + "returned, at pixel 1,0\n",
    }
  })
}

test "a neighbor in another pass of a loop is reported, and the other pixels go on" with scenarios {
  source = texture_of([
    "for i in 0..2 \{",
    `  if i != floor(u * 4) { continue }`,
    "  v = dx(u)",
    "}",
    "return dx(u * u)",
  ])
  with_texture(source, () => {
    stdout = """
      0 0 stopped at line 4: dx needs a neighbor that is switched off on another path
      1 0 stopped at line 4: dx needs a neighbor that is switched off because it stopped at line 4
      2 0 0.375 0.375 0.375
      3 0 0.375 0.375 0.375

      """
    stderr = "lockstep: line 4: dx needs a neighbor that is switched off on another path, "
      + "at pixel 0,0\n"
      + "lockstep: line 4: dx needs a neighbor that is switched off because it stopped at line 4, "
      + "at pixel 1,0\n"
    expect run_command("in -s 4x1 --show values") == CommandResult { exit_code: 1, stdout, stderr }
  })
}

test "a neighbor in another block is reported, with advice" with scenarios {
  with_texture(texture_of(["return rgb(dx(u) * 4, v, 0)"]), () => {
    (upper, lower) = ("\u{1b}[48;2;255;64;0m \u{1b}[0m", "\u{1b}[48;2;255;191;0m \u{1b}[0m")
    expect run_command("in -s 4x2 -b 3x2 --color --show preview") == CommandResult {
      exit_code: 1,
      stdout: "+----+\n|{upper}{upper}??|\n|{lower}{lower}??|\n+----+\n",
      stderr: "lockstep: line 2: dx needs a neighbor that is in another block (give --block even "
        + "sides), at pixel 2,0 and 3 more\n",
    }
  })
}

test "an error says that the missing neighbor is outside the picture" with scenarios {
  with_texture(texture_of(["return dx(sqrt(min(u - 0.2, 1 - u)))"]), () => {
    stdout = """
      Every pixel's x, y, red, green and blue
      0 0 stopped at line 2: square root of a negative number
      1 0 stopped at line 2: dx needs a neighbor that is switched off because it stopped at line 2
      2 0 stopped at line 2: dx needs a neighbor outside the picture that is switched off because it stopped at line 2

      Work wasted by branching, in 8x4 blocks
      +---+
      |@  |
      +---+
      Blank is never idle, and .:-=+*#%@ rises to 1 idle step.
      Neighbors that run just outside the picture add 3 idle steps.
      Some of the waiting may be for neighbors just outside the picture.

      """
    stderr = "lockstep: line 2: square root of a negative number, at pixel 0,0\n"
      + "lockstep: line 2: dx needs a neighbor that is switched off because it stopped at line 2, "
      + "at pixel 1,0\n"
      + "lockstep: line 2: dx needs a neighbor outside the picture that is switched off because it "
      + "stopped at line 2, at pixel 2,0\n"
    expect run_command("in -s 3x1 --show values --show waste")
      == CommandResult { exit_code: 1, stdout, stderr }
  })
}

test "an error says that the other block is outside the picture" with scenarios {
  with_texture(texture_of(["return fwidth(u)"]), () => {
    reason = "a neighbor outside the picture that is in another block (give --block even sides)"
    expect run_command("in -s 5x3 -b 5x3").stderr == """
      lockstep: line 2: dx needs {reason}, at pixel 4,0 and 2 more
      lockstep: line 2: dy needs {reason}, at pixel 0,2 and 3 more

      """
  })
}

test "an error in a crop is listed by its place in the whole picture" with scenarios {
  with_texture(texture_of(["return sqrt(u - 0.25)"]), () => {
    stdout = """
      Preview, 3x1 pixels at 1,1 of 8x2
      +---+
      |!:=|
      +---+

      Colors
      pixel     red   green    blue
        3,1  0.4330  0.4330  0.4330

      """
    stderr = "lockstep: line 2: square root of a negative number, at pixel 1,1\n"
    expect run_command("in -s 8x2 --crop 1,1,3x1 --show preview --show colors -p 3,1")
      == CommandResult { exit_code: 1, stdout, stderr }
  })
}

test "an error outside a crop doesn't count" with scenarios {
  with_texture(texture_of(["let a = sqrt(u - 0.25)", "return rgb(u, v, 1)"]), () => {
    stdout = """
      5 1 0.6875 0.75 1
      6 1 0.8125 0.75 1

      """
    expect run_command("in -s 8x2 --crop 5,1,2x1 --show values") == CommandResult { stdout }
  })
}

test "a neighbor just outside a crop answers, and its own error isn't listed" with scenarios {
  with_texture(texture_of(["let d = dx(u * u) * 4 + dy(v)", "return d + 0 / (u - 0.5625)"]), () => {
    expect run_command("in -s 8x4 --crop 5,1,2x2 --show values") == CommandResult {
      stdout: "5 1 0.875 0.875 0.875\n6 1 1.125 1.125 1.125\n"
        + "5 2 0.875 0.875 0.875\n6 2 1.125 1.125 1.125\n",
    }
  })
}

test "a shifted run's error counts only if a section needs that run" with scenarios {
  with_texture(texture_of(["return sqrt(u - 0.1)"]), () => {
    expect run_command("in -s 1x1") is CommandResult { exit_code: 0, stderr: "", .. }
    expect run_command("in -s 1x1 --show smooth").exit_code == 1
  })
}

test "a pixel that stops only when shifted is listed once, after the others" with scenarios {
  source = texture_of([
    "let a = sqrt(abs(u - 0.25) - 0.05)",
    "let b = log(abs(u - 0.02) - 0.02)",
    "let c = sqrt(0.95 - u)",
    "return 1 / (0.875 - u)",
  ])
  with_texture(source, () => {
    expect run_command("in -s 4x2 --show smooth") == CommandResult {
      exit_code: 1,
      stdout: "+----+\n|!!@!|\n|!!@!|\n+----+\n",
      stderr: """
        lockstep: line 5: division by zero, at pixel 3,0 and 1 more
        lockstep: line 2: square root of a negative number, at pixel 1,0 and 1 more (shifted)
        lockstep: line 3: logarithm of zero or a negative number, at pixel 0,0 and 1 more (shifted)

        """,
    }
  })
}

test "a neighbor that's switched off in a shifted run doesn't answer from another" with scenarios {
  source = texture_of(["if u < 0.1 \{", "  return 0", "}", "return 0.35 + dx(u)"])
  with_texture(source, () => {
    stdout = """
      Preview, 4x2 pixels
      +----+
      |****|
      |****|
      +----+

      Shimmer
      +----+
      |2?  |
      |2?  |
      +----+
      2 of 6 pixels shimmer. Mean 0.0824.
      line  pixels  source
         2       2  if u < 0.1 \{

      """
    stderr = "lockstep: line 5: dx needs a neighbor that is switched off because it has returned, "
      + "at pixel 1,0 and 1 more (shifted)\n"
    expect run_command("in -s 4x2 --show preview --show shimmer")
      == CommandResult { exit_code: 1, stdout, stderr }
  })
}

test "a shifted run's error says that the neighbor is outside the crop" with scenarios {
  with_texture(texture_of([`if u < 0.1 { return 0 }`, "return 0.35 + dx(u)"]), () => {
    stdout = """
      Smooth preview
      +---+
      |?**|
      |?**|
      +---+

      Shimmer
      +---+
      |?  |
      |?  |
      +---+
      0 of 4 pixels shimmer. Mean 0.0000.

      """
    stderr = "lockstep: line 3: dx needs a neighbor outside the crop that is switched off because "
      + "it has returned, at pixel 1,0 and 1 more (shifted)\n"
    expect run_command("in -s 4x2 --crop 1,0,3x2 --show smooth --show shimmer")
      == CommandResult { exit_code: 1, stdout, stderr }
  })
}
