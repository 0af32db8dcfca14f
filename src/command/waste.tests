// Runs the command, to test the idle shares, the waste map and its legend.
import server/scenarios { CommandResult, run_command }
import ../helpers { texture_of }
import ../main { with_texture }

test "helpers, loops and early exits are each counted on their own lines" with scenarios {
  source = """
    fn tint(p: vec, dim: bool) \{
      if dim \{ return p / 2 }
      return p
    }
    fn texture(u, v) \{
      let n = 0
      for i in 0..4 \{
        if i == 1 \{ continue }
        if i > u * 4 \{ break }
        n += 0.25
      }
      return tint(rgb(n, v, 1), v > 0.5)
    }
    """
  with_texture(source, () => {
    stdout = """
      Preview, 4x2 pixels
      +----+
      |---=|
      |----|
      +----+

      Work wasted by branching, in 4x2 blocks
      +----+
      |@@*=|
      |%%=-|
      +----+
      Blank is never idle, and .:-=+*#%@ rises to 25 idle steps.

      Colors
      pixel     red   green    blue
        0,0  0.2500  0.2500  1.0000
        3,0  0.7500  0.2500  1.0000
        2,1  0.2500  0.3750  0.5000
        0,1  0.1250  0.3750  0.5000
        3,1  0.3750  0.3750  0.5000

      Idle share of each line
      line  steps   idle  waste        source
         1                             fn tint(p: vec, dim: bool) \{
         2      8  43.8%  20.9%  ####    if dim \{ return p / 2 }
         3      4  50.0%  11.9%  ##      return p
         4      1   0.0%               }
         5                             fn texture(u, v) \{
         6      1   0.0%                 let n = 0
         7     12  20.8%  14.9%  ###     for i in 0..4 \{
         8      9  11.1%   6.0%  #         if i == 1 \{ continue }
         9     11  25.0%  16.4%  ###       if i > u * 4 \{ break }
        10      6  41.7%  14.9%  ###       n += 0.25
        11      8  31.3%  14.9%  ###     }
        12     10   0.0%                 return tint(rgb(n, v, 1), v > 0.5)
        13                             }
      In all, 23.9% idle: 134 of 560 pixel steps.

      """
    expect run_command("in -s 4x2 -b 4x2") == CommandResult { stdout }
  })
}

test "`and` and `or` switch off the pixels that don't need their right side" with scenarios {
  source = texture_of([
    "let d = u - 0.375",
    `if d != 0 and 1 / d > 3 { return 1 }`,
    `if d == 0 or 1 / d < 0 { return 0.5 }`,
    "return 0",
  ])
  with_texture("", () => {
    stdout = """
      Every pixel's x, y, red, green and blue
      0 0 0.5 0.5 0.5
      1 0 0.5 0.5 0.5
      2 0 1 1 1
      3 0 0 0 0

      Idle share of each line
      line  steps   idle  waste                source
         1                                     fn texture(u, v) \{
         2      2   0.0%                         let d = u - 0.375
         3      8  18.8%  27.3%  #####           if d != 0 and 1 / d > 3 \{ return 1 }
         4      9  36.1%  59.1%  ############    if d == 0 or 1 / d < 0 \{ return 0.5 }
         5      1  75.0%  13.6%  ###             return 0
         6                                     }
      In all, 27.5% idle: 22 of 80 pixel steps.

      """
    expect run_command("- -s 4x1 -b 4x1 --show values --show lines", input: source)
      == CommandResult { stdout }
  })
}

test "an odd-sized picture's edges get their differences, and the waste outside is told"
    with scenarios {
  source = texture_of([
    "let n = 0",
    `while n < u * 8 { n += 1 }`,
    "return rgb(dx(n), dy(n * v), fwidth(v))",
  ])
  with_texture(source, () => {
    stdout = """
      Colors
      pixel     red   green    blue
        0,0  2.0000  0.6667  0.3333
        2,0  3.0000  2.3333  0.3333
        1,1  2.0000  1.3333  0.3333
        0,2  2.0000  0.6667  0.3333
        2,2  3.0000  2.3333  0.3333

      Work wasted by branching, in 2x2 blocks
      +---+
      |* @|
      |* @|
      |* @|
      +---+
      Blank is never idle, and .:-=+*#%@ rises to 18 idle steps.
      Neighbors that run just outside the picture add 30 idle steps.
      Some of the waiting may be for neighbors just outside the picture.

      """
    expect run_command("in -s 3x3 -b 2x2 --show colors --show waste") == CommandResult { stdout }
  })
}

test "blocks stay where they are, and are cut to fit a crop" with scenarios {
  with_texture(texture_of(["if u < 0.25 \{", "  return 0", "}", "return u"]), () => {
    stdout = """
      Work wasted by branching, in 6x2 blocks
      +-----+
      |@@@  |
      |@@@  |
      +-----+
      Blank is never idle, and .:-=+*#%@ rises to 1 idle step.

      Idle share of each line
      line  steps   idle  waste                 source
         1                                      fn texture(u, v) \{
         2      8   0.0%                          if u < 0.25 \{
         3      2  66.7%  66.7%  #############      return 0
         4                                        }
         5      4  20.0%  33.3%  #######          return u
         6                                      }
      In all, 16.7% idle: 6 of 36 pixel steps.

      """
    expect run_command("in -s 16x4 --crop 3,1,5x2 -b 6x2 --show waste --show lines")
      == CommandResult { stdout }
  })
}

test "the map says that a crop may be waiting for neighbors outside it" with scenarios {
  with_texture(texture_of([`if u < 0.1 { for i in 0..100 { } }`, "return dy(v)"]), () => {
    stdout = """
      +---+
      |@@@|
      |@@@|
      +---+
      Blank is never idle, and .:-=+*#%@ rises to 404 idle steps.
      Some of the waiting may be for neighbors just outside the crop.

      """
    expect run_command("in -s 8x2 --crop 1,0,3x2 --show waste") == CommandResult { stdout }
  })
}

test "a switched-off neighbor just outside a crop is reported, and its waste is told"
    with scenarios {
  with_texture(texture_of(["let a = sqrt(u - 0.25)", "return dx(u)"]), () => {
    expect run_command("in -s 4x2 --crop 1,0,1x2 --show waste") == CommandResult {
      exit_code: 1,
      stdout: "+-+\n| |\n| |\n+-+\nNeighbors that run just outside the crop add 4 idle steps.\n",
      stderr: "lockstep: line 3: dx needs a neighbor outside the crop that is switched off "
        + "because it stopped at line 2, at pixel 1,0 and 1 more\n",
    }
  })
}

test "a neighbor outside a crop can stop a pixel, and the error and the legend name the crop"
    with scenarios {
  with_texture(texture_of(["return dx(sqrt(u - 0.1))"]), () => {
    stdout = """
      Preview, 3x2 pixels at 1,0 of 8x2
      +---+
      |?..|
      |?..|
      +---+

      Work wasted by branching, in 8x4 blocks
      +---+
      |@  |
      |@  |
      +---+
      Blank is never idle, and .:-=+*#%@ rises to 1 idle step.
      Neighbors that run just outside the crop add 4 idle steps.
      Some of the waiting may be for neighbors just outside the crop.

      """
    stderr = "lockstep: line 2: dx needs a neighbor outside the crop that is switched off because "
      + "it stopped at line 2, at pixel 1,0 and 1 more\n"
    expect run_command("in -s 8x2 --crop 1,0,3x2 --show preview --show waste")
      == CommandResult { exit_code: 1, stdout, stderr }
  })
}
