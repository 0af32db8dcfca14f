import ./area { Extent }
import ./helpers { draw, quad, settings_of, texture_of }
import ./pixel { Color, Fault }

type SmallSide = Int where 1 <= it <= 9

test "each pixel samples its own center, however the blocks fit" (
  width: SmallSide,
  height: SmallSide,
  block_width: SmallSide,
  block_height: SmallSide,
) {
  block = Extent { width: block_width, height: block_height }
  drawn = draw(texture_of(["return rgb(u, v, 0)"]), settings_of(width, height, block))
  expect drawn.rows.size == height
  for y, row in drawn.rows {
    expect row.size == width
    for x, cell in row {
      red = F64(2 * x + 1) / F64(2 * width)
      green = F64(2 * y + 1) / F64(2 * height)
      expect cell.state == :finished(Color { red, green, blue: 0.0 })
    }
  }
}

// Returns the top row of a 4x2 picture, with each pixel's red or the reason that it has none.
fn top_row(body: Str, block: Extent = quad) -> List<Text> {
  draw(texture_of([body]), settings_of(4, 2, block)).rows[0].map(cell => match cell.state {
    :finished(color) => "{color.red}"
    :stopped(Fault { cause: :no_neighbor(_, absence), .. }) => "{absence}".trim_prefix(":")
    else => "error"
  })
}

test "a difference is right minus left, or lower minus upper, for both pixels of a pair" {
  expect top_row("return dx(u * u)") == ["0.125", "0.125", "0.375", "0.375"]
  expect top_row("return dy(u * v)") == ["0.0625", "0.1875", "0.3125", "0.4375"]
  expect top_row("return fwidth(-u - v)") == ["0.75", "0.75", "0.75", "0.75"]
  expect top_row("u = dx(u) return dx(vec(1, u, v)) + u") == ["0.25", "0.25", "0.25", "0.25"]
}

test "a switched-off neighbor is reported, though it still holds the value" {
  expect top_row(`if u > 0.25 { u = dx(u) } return u`)
    == ["0.125", "on_another_path", "0.25", "0.25"]
  expect top_row(`if u < 0.25 { return 0 } return dx(u)`) == ["0", "has_returned", "0.25", "0.25"]
  expect top_row(`let a = sqrt(u - 0.25) return dx(u)`)
    == ["error", "stopped_at(2)", "0.25", "0.25"]
  expect top_row("return dx(u)", Extent { width: 3, height: 2 })
    == ["0.25", "0.25", "in_another_block", "in_another_block"]
}

test "a neighbor in another pass of a loop, or another call, doesn't answer" {
  // The first pixel asks only in pass 0, and the second only in pass 1.
  expect top_row(`for i in 0..2 { if i != floor(u * 4) { continue } v = dx(u) } return 1`)
    == ["on_another_path", "stopped_at(2)", "1", "1"]

  source = `fn f(a) { return dx(a) } ` + texture_of([`if u < 0.5 { return f(u) } return f(v)`])
  drawn = draw(source, settings_of(2, 2, quad, max_steps: 100))
  expect drawn.rows[0].all(cell => cell.state is :stopped(_))
}

test "pixels that parted can compare again once they've met" {
  expect top_row(`let n = 0 while n < u * 8 { n += 1 } return dx(n)`) == ["2", "2", "2", "2"]
  expect top_row(`if u < 0.25 { u = 9 } else { v = 1 } return dx(v)`) == ["0.75", "0.75", "0", "0"]
}

test "the edges of an odd-sized picture have neighbors too" {
  drawn = draw(texture_of(["return rgb(dx(u), dy(v), 0)"]), settings_of(1, 1, quad))
  expect drawn.rows
    == [[Cell { state: :finished(Color { red: 1.0, green: 1.0, blue: 0.0 }), idle_steps: 0 }]]
}

// Which seventeenth of the way down a pixel each run samples.
const rows_sampled = [10, 14, 1, 5, 9, 13, 0, 4, 8, 12, 16, 3, 7, 11, 15, 2, 6]

test "a run moves every pixel's point alike, even just outside the picture" {
  run = each(0..17)
  source = texture_of(["return rgb(u * 51, v * 17, fwidth(u * 3 + v))"])
  settings = Settings { ..settings_of(3, 1, quad, max_steps: 100), run }
  for x, cell in draw(source, settings).rows[0] {
    :finished(color) = cell.state else panic("a pixel has no color")
    expect (color.red - (F64(17 * x + run) + 0.5)).abs() < 1e-12
    expect (color.green - (F64(rows_sampled[run]) + 0.5)).abs() < 1e-12
    expect (color.blue - 2.0).abs() < 1e-12
  }
}

test "a crop runs no other pixel, apart from the rest of its quads if they're compared" {
  (x, y, width, height) = (each(4, 5), each(2, 3), each(1..=2), each(1..=2))
  crop = Area { left: x, top: y, width, height }
  size = Extent { width: 2_000_000_000, height: 2_000_000_000 }
  settings = Settings { size, block: each(quad, size), max_steps: 100, crop }

  // These take each pixel one step and two.
  plain = draw(texture_of(["return u"]), settings)
  expect plain.work.total().working == width * height

  compared = draw(texture_of(["return dx(u)"]), settings)
  quads_across = if x == 5 and width == 2 { 2 } else { 1 }
  quads_down = if y == 3 and height == 2 { 2 } else { 1 }
  expect compared.work.total().working == 2 * 4 * quads_across * quads_down
  expect compared.rows.all(row => row.all(cell => cell.state is :finished(_)))
}
