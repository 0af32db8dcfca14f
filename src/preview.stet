// Shows a picture's colors as text.
import ./picture { Picture }
import ./pixel { Color, State }

const shades = " .:-=+*#%@"

// One character for each pixel, from dark to bright.
pub fn draw(drawn: Picture) -> Text {
  drawn.rows.map(row => row.map(cell => shade(cell.state)).join("") + "\n").join("")
}

fn shade(state: State) -> Text {
  :finished(color) = state else return "!"
  "{Char(shades[(brightness(color) * F64(shades.size)).to_int_clamped(0, shades.size - 1)])}"
}

// These are the weights of Rec. 709. A screen can't show a value outside 0 to 1.
fn brightness(color: Color) -> F64 {
  0.2126 * color.red.clamp(0.0, 1.0)
    + 0.7152 * color.green.clamp(0.0, 1.0)
    + 0.0722 * color.blue.clamp(0.0, 1.0)
}
