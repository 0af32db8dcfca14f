// Shows a picture's colors as text. A screen can't show a value outside 0 to 1, so those are
// clamped.
import ./pixel { Color, State }

const shades = " .:-=+*#%@"

// Draws one character for each pixel, from dark to bright. In color it's a blank, with the pixel's
// color as the terminal's background.
pub fn draw<T>(rows: [List<T>], in_color: Bool, state_of: fn(T) -> State) -> Text {
  framed(rows, cell => if in_color { swatch(state_of(cell)) } else { shade(state_of(cell)) })
}

// The frame shows where a picture with blank edges ends.
pub fn framed<T>(rows: [List<T>], symbol: fn(T) -> Text) -> Text {
  edge = "+{"-".repeat(rows[0].size)}+\n"
  var text = copy edge
  for row in rows { text.add("|{row.map(symbol).join("")}|\n") }
  text + edge
}

pub fn shade(state: State) -> Text {
  // An error never looks like a color, and a color never looks like an error.
  claim (result == "?") == (state is :stopped(fault) and fault.cause is :no_neighbor(_, _))
  claim (result == "?" or result == "!") == (state is not :finished(_))

  if state is :stopped(fault) and fault.cause is :no_neighbor(_, _) { return "?" }
  :finished(color) = state else return "!"
  "{Char(shades[(brightness(color) * F64(shades.size)).to_int_clamped(0, shades.size - 1)])}"
}

// These are the weights of Rec. 709.
fn brightness(color: Color) -> F64 {
  0.2126 * visible(color.red) + 0.7152 * visible(color.green) + 0.0722 * visible(color.blue)
}

fn swatch(state: State) -> Text {
  // This is so in color too.
  claim (result == "?") == (state is :stopped(fault) and fault.cause is :no_neighbor(_, _))
  claim (result == "?" or result == "!") == (state is not :finished(_))

  :finished(color) = state else return shade(state)
  "\u{1b}[48;2;{level(color.red)};{level(color.green)};{level(color.blue)}m \u{1b}[0m"
}

fn visible(channel: F64) -> F64 { channel.clamp(0.0, 1.0) }
fn level(channel: F64) -> Int { (channel * 255.0).round().to_int_clamped(0, 255) }
