// How a size, a position and a crop are written, on the command line and in the report.
part of area

pub Extent is Shown {
  fn text(self) -> Text { "{@width}x{@height}" }
}

pub Extent is FromText {
  misfit = "must be a width and a height, as in 8x4"

  fn read(text: Str) -> Extent? {
    (width, height) = text.cut('x')
    Extent { width: try read_side(width), height: try read_side(try height) }
  }
}

pub Position is Shown {
  fn text(self) -> Text { "{@x},{@y}" }
}

pub Position is FromText {
  misfit = "must be a column and a row, as in 3,5"

  fn read(text: Str) -> Position? {
    (x, y) = text.cut(',')
    Position { x: try read_size(x), y: try read_size(try y) }
  }
}

pub Area is Shown {
  fn text(self) -> Text { "{@corner()},{@width}x{@height}" }
}

pub Area is FromText {
  misfit = "must be a column, a row and a size, as in 3,1,4x3"

  fn read(text: Str) -> Area? {
    (corner, size) = text.cut_last(',')
    Position { x, y } = try Position.read(corner)
    Extent { width, height } = try Extent.read(try size)
    Area { left: x, top: y, width, height }
  }
}

fn read_size(text: Str) -> Size? { Size.of(try text.parse_digits(10)) }
fn read_side(text: Str) -> Side? { Side.of(try text.parse_digits(10)) }
