// Turns a file's bytes into a source. The compiler and the listing both read the result, so they
// agree on its lines.
import ./tokens { Mistake }

const byte_order_mark = "\u{feff}"

// A line may end with LF, CR LF or CR. In the result, it's always LF.
pub fn decode(bytes: [u8]) -> Text {
  unified = bytes.replace("\r\n", "\n").replace("\r", "\n")
  if unified.utf8() is some(text) { return text.trim_prefix(byte_order_mark) }

  index = unified.split('\n').list().find_where(line => line.utf8() is none)
    else panic("lines that are each UTF-8 are UTF-8 together")
  fail Mistake { line: index + 1, message: "this isn't UTF-8 text" }
}
