// Turns a file's bytes into a source. The compiler and the listing both read the result, so they
// agree on its lines.
const byte_order_mark = "\u{feff}"

// A line may end with LF, CR LF or CR. In the result, it's always LF.
pub fn decode(bytes: [u8]) -> Text? {
  text = try bytes.utf8()
  text.trim_prefix(byte_order_mark).replace("\r\n", "\n").replace("\r", "\n")
}
