// The rectangle that a block covers, and who is whose neighbor in it.
//
// As on a GPU, the picture is tiled with 2x2 quads from its top left. A pixel's neighbors are the
// others in its quad's row and column, so they don't depend on the block size.
import ./program { Axis }

pub type Side = Int where 1 <= it <= 1 << 31

// A pixel's index counts from the area's top left, row by row.
pub data Area { left: Size, top: Size, width: Side, height: Side }

// Returns the pixel's column or row in the picture.
pub fn Area.coordinate(self, index: Size, axis: Axis) -> Int {
  match axis {
    :across => @left + index % @width
    :down => @top + index / @width
  }
}

// Whether the pixel is to the left of its neighbor, or above it.
pub fn Area.comes_first(self, index: Size, axis: Axis) -> Bool { @coordinate(index, axis) % 2 == 0 }

// Returns the neighbor's index, or none if it's outside this area.
pub fn Area.neighbor(self, index: Size, axis: Axis) -> Size? {
  require index < @width * @height

  spec x = @coordinate(index, :across)
  spec y = @coordinate(index, :down)
  spec wanted_x = if axis is :across { partner(x) } else { x }
  spec wanted_y = if axis is :down { partner(y) } else { y }
  claim (result is not none)
    == (@left <= wanted_x < @left + @width and @top <= wanted_y < @top + @height)
  claim if result is some(other) {
    other < @width * @height
      and @coordinate(other, :across) == wanted_x
      and @coordinate(other, :down) == wanted_y
  }

  toward = if @comes_first(index, axis) { 1 } else { -1 }
  (column, row) = match axis {
    :across => (index % @width + toward, index / @width)
    :down => (index % @width, index / @width + toward)
  }

  if 0 <= column < @width and 0 <= row < @height { row * @width + column } else { none }
}

// Pairs 0 with 1, 2 with 3, and so on.
spec fn partner(coordinate: Int) -> Int { coordinate / 2 * 4 + 1 - coordinate }
