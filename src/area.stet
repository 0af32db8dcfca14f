// Sizes, places and rectangles in a picture, and who is whose neighbor there.
//
// As on a GPU, the picture is tiled with 2x2 quads from its top left. A pixel's neighbors are the
// others in its quad's row and column, so they don't depend on the block size.
import ./program { Axis }

part notation

// A width or a height that the user can ask for.
pub type Side = Int where 1 <= it < 1 << 31

// A width or a height that runs. It can be one more than the longest Side, which is odd, and so
// grows by a pixel to fill its last quads.
pub type Span = Int where 1 <= it <= 1 << 31

pub data Extent { width: Side, height: Side }

// All of a picture of this size.
pub fn Extent.area(self) -> Area { Area { left: 0, top: 0, width: @width, height: @height } }

// A pixel's column and row, counted from 0 at the top left.
pub data Position { x: Size, y: Size }

// Where a pixel is in the picture, if it's `x` columns and `y` rows on from this one.
pub fn Position.moved(self, x: Size, y: Size) -> Position { Position { x: @x + x, y: @y + y } }

// A rectangle of a picture, such as a crop or a block. A pixel's index counts from the area's top
// left, row by row.
pub data Area { left: Size, top: Size, width: Span, height: Span }

pub fn Area.corner(self) -> Position { Position { x: @left, y: @top } }

// These are the first column and the first row past the area.
pub fn Area.right(self) -> Int { @left + @width }
pub fn Area.bottom(self) -> Int { @top + @height }

pub fn Area.pixel_count(self) -> Int { @width * @height }

pub fn Area.contains(self, position: Position) -> Bool { @holds(position.x, position.y) }

fn Area.holds(self, x: Int, y: Int) -> Bool { 0 <= x - @left < @width and 0 <= y - @top < @height }

pub fn Area.fits(self, whole: Extent) -> Bool {
  @right() <= whole.width and @bottom() <= whole.height
}

// Returns the pixel's column or row in the picture.
pub fn Area.coordinate(self, index: Size, axis: Axis) -> Int {
  claim result == if axis is :across { @x_of(index) } else { @y_of(index) }

  match axis {
    :across => @left + index % @width
    :down => @top + index / @width
  }
}

// Whether the pixel is to the left of its neighbor, or above it.
pub fn Area.comes_first(self, index: Size, axis: Axis) -> Bool {
  starts_pair(@coordinate(index, axis))
}

// Returns the neighbor's index, or none if it's outside this area.
pub fn Area.neighbor(self, index: Size, axis: Axis) -> Size? {
  require index < @width * @height

  spec x = @x_of(index)
  spec y = @y_of(index)
  claim result == if axis is :across { @index_at(partner(x), y) } else { @index_at(x, partner(y)) }

  (column, row) = neighbor_of(@coordinate(index, :across), @coordinate(index, :down), axis)
  if @holds(column, row) { (row - @top) * @width + (column - @left) } else { none }
}

// Whether the neighbor of the pixel at this position is in the area.
pub fn Area.contains_neighbor(self, position: Position, axis: Axis) -> Bool {
  (column, row) = neighbor_of(position.x, position.y, axis)
  @holds(column, row)
}

// The column and row of the other pixel in this one's row or column of its quad.
fn neighbor_of(x: Int, y: Int, axis: Axis) -> (Int, Int) {
  match axis {
    :across => (if starts_pair(x) { x + 1 } else { x - 1 }, y)
    :down => (x, if starts_pair(y) { y + 1 } else { y - 1 })
  }
}

fn starts_pair(coordinate: Int) -> Bool { coordinate % 2 == 0 }

// Only claims use what follows. It's written apart from the code above, which it checks.

// Pairs 0 with 1, 2 with 3, and so on.
pub spec fn partner(coordinate: Int) -> Int { coordinate / 2 * 4 + 1 - coordinate }

pub spec fn Area.x_of(self, index: Int) -> Int { @left + index % @width }
pub spec fn Area.y_of(self, index: Int) -> Int { @top + index / @width }

pub spec fn Area.has(self, x: Int, y: Int) -> Bool {
  @left <= x < @left + @width and @top <= y < @top + @height
}

// The index of the pixel in this column and row of the picture.
pub spec fn Area.index_at(self, x: Int, y: Int) -> Int? {
  claim (result is not none) == @has(x, y)
  claim if result is some(index) {
    0 <= index < @width * @height and @x_of(index) == x and @y_of(index) == y
  }

  if @has(x, y) { (y - @top) * @width + x - @left } else { none }
}

pub proof fn index_of_position(within: Area, index: Int) {
  require 0 <= index < within.width * within.height

  claim within.index_at(within.x_of(index), within.y_of(index)) == index
}
