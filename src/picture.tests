import ./compiler
import ./pixel { Color }

type SmallSide = Int where 1 <= it <= 9

fn draw(body: Str, width: Side, height: Side, block: Extent) -> Picture {
  code = compiler.compile("fn texture(u, v) \{ {body} }")
  render(code, Settings { size: Extent { width, height }, block, max_steps: 1000 })
}

test "each pixel samples its own center, however the blocks fit" (
  width: SmallSide,
  height: SmallSide,
  block_width: SmallSide,
  block_height: SmallSide,
) {
  drawn =
    draw("return rgb(u, v, 0)", width, height, Extent { width: block_width, height: block_height })
  expect drawn.rows.size == height
  for y, row in drawn.rows {
    expect row.size == width
    for x, cell in row {
      red = F64(2 * x + 1) / F64(2 * width)
      green = F64(2 * y + 1) / F64(2 * height)
      expect cell.state == :finished(Color { red, green, blue: 0.0 })
    }
  }
}
