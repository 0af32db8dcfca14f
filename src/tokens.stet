// Splits a texture's source into tokens. Line breaks are only whitespace.
import scan
import ./program { Number }

// Something wrong in the source, which is found before any pixel runs.
pub data Mistake { line: Int, message: Text }

// A symbol is a keyword or punctuation.
pub type Kind = number(Number) | name | symbol | end
pub data Token { kind: Kind, text: Text, line: Int }

const digits = ascii_set("0123456789")
const name_bytes = ascii_set_where(c => c is 'a'..='z' | 'A'..='Z' | '0'..='9' | '_')

const keywords: List<Text> =
  "fn let if else while for in break continue return and or not true false".words()
    .map(word => "{word}")

// The longer symbols come first, so that `<=` isn't read as `<` and `=`.
const punctuation: List<Text> =
  `.. <= >= == != += -= *= /= + - * / % < > = ( ) { } , . : ;`.words().map(word => "{word}")

// The last token is always an `end`.
pub fn split(source: Str) -> List<Token> {
  var input = scan.new(source, scan.Comments { line: "#" })
  lines = scan.LineIndex(source)
  var tokens = List<Token>()
  while input.skip_to_token() is not none {
    start = input.offset()
    line = lines.line_at(start)
    kind = read_token(edit input, line)
    tokens.push(Token { kind, text: input.text_since(start), line })
  }

  tokens.push(Token { kind: :end, text: "", line: tokens.last()?.line else 1 })
  tokens
}

fn read_token(edit input: scan.Scanner, line: Int) -> Kind {
  // Otherwise `1...5` would be read as `1 .. .5`.
  if input.rest.starts_with("...") {
    fail Mistake { line, message: "too many dots: a range is written with `..`, as in `0..8`" }
  }

  if starts_with_digit(input.rest.trim_prefix(".")) {
    return :number(read_number(edit input, line))
  }

  word = input.eat_while(name_bytes)
  if not word.is_empty() {
    return if keywords.has(word) { :symbol } else { :name }
  }

  for symbol in punctuation {
    if input.eat(symbol) { return :symbol }
  }

  stray = input.peek() else panic("a token starts before the end of the source")
  fail Mistake { line, message: "unexpected character {describe(stray)}" }
}

fn read_number(edit input: scan.Scanner, line: Int) -> Number {
  start = input.offset()
  input.skip_while(digits)

  // The dots in `0..8` aren't a decimal point.
  if not input.rest.starts_with("..") and input.eat(".") { input.skip_while(digits) }
  if input.eat("e") or input.eat("E") { _ = input.eat("-") or input.eat("+") }
  input.skip_while(name_bytes)  // This takes an exponent's digits, and makes `2x` one bad number.

  text = input.text_since(start)
  if text.to_float() is some(number) and number.is_finite() { return number }
  fail Mistake { line, message: "`{text}` isn't a number, or is too large" }
}

fn starts_with_digit(text: Str) -> Bool { text.get(0) is some(first) and first.is_digit() }

// Anything but printable ASCII may be invisible, or look like something else.
fn describe(character: Char) -> Text {
  if character is '!'..='~' { "`{character}`" } else { "U+{Int(character).hex(4).upper_ascii()}" }
}
