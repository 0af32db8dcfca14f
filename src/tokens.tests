fn spaced(source: Str) -> Text { split(source).map(token => token.text).join(" ").trim() }

test spaced {
  "a<=b"           => "a <= b"
  "x+=-1"          => "x += - 1"
  "0..8"           => "0 .. 8"
  "0.5.. .5"       => "0.5 .. .5"
  "p.x*1e-3"       => "p . x * 1e-3"
  "a # é and b\nc" => "a c"
}

test "tokens know their kinds and lines" {
  tokens = split("if iffy\r\n\n.25 2.\n\n")
  expect tokens.map(token => token.kind) == [:symbol, :name, :number(0.25), :number(2.0), :end]
  expect tokens.map(token => token.line) == [1, 1, 3, 3, 3]
}

expect split("a\n$") fails Mistake { line: 2, message: "unexpected character `$`" }
expect split("\u{a0}") fails Mistake { line: 1, message: "unexpected character U+00A0" }
expect split("2x") fails Mistake { line: 1, message: "`2x` isn't a number, or is too large" }
expect split("1e999") fails Mistake { line: 1, message: "`1e999` isn't a number, or is too large" }
expect split("5".repeat(309)) fails Mistake { line: 1, .. }

// No run of these has any other mistake that `split` looks for. Enough of any digit but 0 would
// make a number too large.
table Piece | text: Str {
  dot       | "."
  dots      | ".."
  digit     | "0"
  name      | " p"
  blank     | " "
  comment   | "#"
  line_end  | "\n"
}

fn refused_line(source: Str) -> Int? {
  _ = split(source) catch e { return e.line }
  none
}

test "a source is refused at the first line with three dots in a row, outside a comment" (
  pieces: List<Piece>,
) {
  for start in 0..pieces.size {
    source = pieces[start..].map(piece => piece.text).join("")
    expect refused_line(source)
      == source.lines().find_where(line => line.cut('#').0.contains("...")).map(index => index + 1)
  }
}
