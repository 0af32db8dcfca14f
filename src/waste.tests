import ./area { Extent, Side }
import ./helpers { draw, settings_of }
import ./samples
import ./settings { Settings }

fn row_of_four(block_width: Side) -> Settings {
  settings_of(4, 1, Extent { width: block_width, height: 1 })
}

// The leftmost pixel of four returns early.
const early_return = """
  fn texture(u, v) \{
    if u < 0.25 \{
      return 0
    }
    if u > 1 \{
      u = 1
    }
    return u
  }
  """

test "each line shows its idle share, as worked out by hand" {
  expect by_line(draw(early_return, row_of_four(4)).work, early_return) == """
    line  steps   idle  waste              source
       1                                   fn texture(u, v) \{
       2      2   0.0%                       if u < 0.25 \{
       3      1  75.0%  50.0%  ##########      return 0
       4                                     }
       5      2  25.0%  33.3%  #######       if u > 1 \{
       6                                       u = 1
       7                                     }
       8      1  25.0%  16.7%  ###           return u
       9                                   }
    In all, 25.0% idle: 6 of 24 pixel steps.

    """
}

test "the map shows how long each pixel waited for its own block" {
  expect map(draw(early_return, row_of_four(4)))
    == "+----+\n|@---|\n+----+\nBlank is never idle, and .:-=+*#%@ rises to 3 idle steps.\n"
  expect map(draw(early_return, row_of_four(2))).contains("|@-  |")
  expect map(draw(early_return, row_of_four(1)))
    == "+----+\n|    |\n+----+\nNo pixel was ever idle.\n"
}

test "pixels that all take one path waste nothing, even in a block that's cut short" {
  source = `fn texture(u, v) { for i in 0..3 { if v < 9 { u += 1 } } return u }`
  expect draw(source, row_of_four(each(1..6))).work.total().idle == 0
}

test "a comment can't send control characters to the terminal" {
  source = "fn texture(u, v) \{\treturn u } # \u{1b}[2J"
  listing = by_line(draw(source, row_of_four(4)).work, source)
  expect listing.contains("\{  return u") and not listing.contains("\u{1b}")
}

// A pixel just outside the picture would stop at the square root, and then idle.
test "a helper that's never called adds no waste to an odd-sized picture" {
  source = `fn slope(x) { return dx(x) } fn texture(u, v) { return 2 * sqrt(1 - u) }`
  settings = settings_of(3, 1, Extent { width: 8, height: 4 })
  expect draw(source, settings).work.total() == Work { steps: 4, working: 12, idle: 0 }
}

// The pixel to the right of the picture stops at the square root, and so does the one below that.
test "the map tells of the waste just outside an odd-sized picture" {
  source = `fn texture(u, v) { return fwidth(u) * sqrt(1 - u) }`
  settings = settings_of(3, 1, Extent { width: 8, height: 4 })
  drawn = draw(source, settings)
  expect by_line(drawn.work, source).contains("idle: 4 of 72 pixel steps")
  expect map(drawn)
    == "+---+\n|   |\n+---+\nNeighbors that run just outside the picture add 4 idle steps.\n"
}

// Returns the number that follows these words, or 0 if the text doesn't have them.
fn number_after(words: Str, text: Str) -> Int {
  rest = text.cut_text(words).1 else return 0
  rest.cut(' ').0.replace(",", "").to_int() else panic("a number follows the words")
}

test "the map and its legend account for all the waste that the lines show" {
  var outside_only = 0, both = 0
  for seed in 0..600 {
    source = samples.make_up(u32(seed), compares: true).source

    // It's mostly in a picture of one pixel that all of the waste is outside.
    (width, height) = if seed < 300 { (1 + seed % 5, 1 + seed % 3) } else { (1, 1) }
    settings = settings_of(width, height, Extent { width: 4, height: 2 })
    drawn = draw(source, settings)
    idle_steps = drawn.rows.flat_map(row => row.map(cell => cell.idle_steps))
    in_all = number_after("% idle: ", by_line(drawn.work, source))
    legend = map(drawn)
    outside = number_after("outside the picture add ", legend)

    expect legend.contains("No pixel was ever idle") == (in_all == 0)
    expect number_after("rises to ", legend) == idle_steps.max()
    expect idle_steps.sum() + outside == in_all
    outside_only += Int(0 < outside == in_all)
    both += Int(0 < outside < in_all)
  }

  expect outside_only >= 5 and both >= 5
}
