// Runs the command, to test what a crop shows. Its waste, its errors and its refusals are tested
// with the others of their kind.
import server/scenarios { CommandResult, run_command }
import ../helpers { texture_of }
import ../main { show_every_section, with_texture }
import ../samples

test "a crop's preview says where it is, and its colors are of its corners and center"
    with scenarios {
  with_texture(texture_of(["return rgb(u, v, 0.25)"]), () => {
    stdout = """
      Preview, 4x3 pixels at 3,1 of 8x4
      +----+
      |-===|
      |++**|
      |###%|
      +----+

      Colors
      pixel     red   green    blue
        3,1  0.4375  0.3750  0.2500
        6,1  0.8125  0.3750  0.2500
        5,2  0.6875  0.6250  0.2500
        3,3  0.4375  0.8750  0.2500
        6,3  0.8125  0.8750  0.2500

      """
    expect run_command("in -s 8x4 --crop 3,1,4x3 --show preview --show colors")
      == CommandResult { stdout }
  })
}

test "a crop's pixels keep their neighbors" with scenarios {
  with_texture(texture_of(["return dx(u * u) * 4 + dy(v)"]), () => {
    stdout = """
      4 2 0.875 0.875 0.875
      5 2 0.875 0.875 0.875
      6 2 1.125 1.125 1.125
      7 2 1.125 1.125 1.125
      4 3 0.875 0.875 0.875
      5 3 0.875 0.875 0.875
      6 3 1.125 1.125 1.125
      7 3 1.125 1.125 1.125

      """
    expect run_command("in -s 8x4 --crop 4,2,4x2 --show values") == CommandResult { stdout }
  })
}

test "a crop of a huge picture shimmers as the picture does there" with scenarios {
  with_texture(texture_of(["return floor(u * 70000 + v * 9000) % 2"]), () => {
    stdout = """
      Smooth preview
      +------+
      |.=@ +#|
      | *# #+|
      +------+

      Shimmer
      +------+
      |14  42|
      | 32 24|
      +------+
      8 of 12 pixels shimmer. Mean 0.2157.
      line  pixels  source
         2       8  return floor(u * 70000 + v * 9000) % 2

      """
    expect run_command("in -s 100000x60000 --crop 50001,301,6x2 --show smooth --show shimmer")
      == CommandResult { stdout }
  })
}

test "a crop of the whole picture changes only the preview's heading, and what it's called" (
  seed: u32,
  compares: Bool,
) with scenarios {
  command = "in -s 5x3 -b 3x2 {show_every_section()}"
  with_texture(samples.make_up(seed, compares, wavy: true).source, () => {
    whole = run_command(command)
    stdout = "Preview, 5x3 pixels at 0,0 of 5x3"
      + whole.stdout.trim_prefix("Preview, 5x3 pixels").replace("the picture", "the crop")
    stderr = whole.stderr.replace("the picture", "the crop")
    expect run_command("{command} --crop 0,0,5x3") == CommandResult { ..whole, stdout, stderr }
  })
}
