// Runs the command, to test its default report, its previews and its colors.
import server/scenarios { CommandResult, run_command, start_command }
import ../helpers { texture_of }
import ../main { ramp, with_texture }

test "by default the report has a preview, a map, colors and idle shares" with scenarios {
  with_texture(`fn texture(u, v) { if u < 0.5 { u = 0 } return u }`, () => {
    expect run_command("in -s 2x1 -b 2x1").stdout == """
      Preview, 2x1 pixels
      +--+
      | #|
      +--+

      Work wasted by branching, in 2x1 blocks
      +--+
      | @|
      +--+
      Blank is never idle, and .:-=+*#%@ rises to 1 idle step.

      Colors
      pixel     red   green    blue
        0,0  0.0000  0.0000  0.0000
        1,0  0.7500  0.7500  0.7500

      Idle share of each line
      line  steps   idle   waste                        source
         1      4  12.5%  100.0%  ####################  fn texture(u, v) \{ if u < 0.5 \{ u = 0 } return u }
      In all, 12.5% idle: 1 of 8 pixel steps.

      """
  })
}

test "the preview goes from dark to bright" with scenarios {
  with_texture(ramp, () => {
    expected = CommandResult { stdout: "+----------+\n| .:-=+*#%@|\n+----------+\n" }
    expect run_command("in --size 10x1 --show preview") == expected
    expect run_command("- --size 10x1 --show preview", input: ramp) == expected
    expect run_command("- --size 10x1 --show preview", input: "\u{feff}{ramp}") == expected
  })
}

test "the preview can be in color" with scenarios {
  with_texture(texture_of(["return rgb(2, u, -1)"]), () => {
    expect run_command("in -s 1x1 --show preview --color").stdout
      == "+-+\n|\u{1b}[48;2;255;128;0m \u{1b}[0m|\n+-+\n"
  })
}

test "green looks brightest and blue darkest, and a channel counts only from 0 to 1"
    with scenarios {
  (color, shade) =
    each(("1, 0, 0", ":"), ("0, 1, 0", "#"), ("0, 0, 1", " "), ("9, 0, 0", ":"), ("-9, 1, 0", "#"))
  with_texture(texture_of(["return rgb({color})"]), () => {
    expect run_command("in -s 1x1 --show preview").stdout == "+-+\n|{shade}|\n+-+\n"
  })
}

test "the preview and the map have their top row first" with scenarios {
  with_texture(texture_of([`if v > 0.5 { return u } return 0 + v + 0`]), () => {
    expect run_command("in -s 2x2 --show preview").stdout == "+--+\n|::|\n|:#|\n+--+\n"
    expect run_command("in -s 2x2 --show waste").stdout
      == "+--+\n|--|\n|@@|\n+--+\nBlank is never idle, and .:-=+*#%@ rises to 3 idle steps.\n"
  })
}

test "color values are neither clamped nor, in the full list, rounded" with scenarios {
  with_texture(texture_of(["return rgb(u / 3, 2, -v)"]), () => {
    expect run_command("in -s 2x1 --show values").stdout
      == "0 0 0.08333333333333333 2 -0.5\n1 0 0.25 2 -0.5\n"
    expect run_command("in -s 2x1 --show colors --pixel 0,0").stdout
      == "pixel     red   green     blue\n  0,0  0.0833  2.0000  -0.5000\n"
  })
}

test "a huge color value keeps its exponent" with scenarios {
  with_texture(texture_of(["return 1e300"]), () => {
    expect run_command("in -s 1x1 --show colors").stdout.ends_with("0,0  1e+300  1e+300  1e+300\n")
  })
}

// Gives x as red and y as green, in a 4x3 picture.
const grid = texture_of(["return rgb(floor(u * 4), floor(v * 3), 7)"])

test "each color is printed beside its own pixel's position" with scenarios {
  with_texture(grid, () => {
    var every_pixel = ""
    for y in 0..3 {
      for x in 0..4 { every_pixel.add("{x} {y} {x} {y} 7\n") }
    }

    expect run_command("in -s 4x3 -b 3x2 --show values").stdout == every_pixel
    expect run_command("in -s 4x3 --show colors").stdout == """
      pixel     red   green    blue
        0,0  0.0000  0.0000  7.0000
        3,0  3.0000  0.0000  7.0000
        2,1  2.0000  1.0000  7.0000
        0,2  0.0000  2.0000  7.0000
        3,2  3.0000  2.0000  7.0000

      """
    expect run_command("in -s 4x3 --show colors -p 1,2 -p 2,0").stdout
      .ends_with("blue\n  1,2  1.0000  2.0000  7.0000\n  2,0  2.0000  0.0000  7.0000\n")
  })
}

test "a reader that goes away ends the tool with 141" with scenarios {
  with_texture(ramp, () => {
    process = start_command("in")
    process.close_output()
    expect process.wait_for_exit(1m) == 141
  })
}
