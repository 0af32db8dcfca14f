// What it means to draw a picture in blocks. Only claims use this.
import ../area { Area, Side }
import ../pixel { Pixel, State }
import ../program { Number, Program }
import ../runs { Offset }
import ../settings { Settings }
import ./together { Group, Step }

// How the pixel in this column and row ends.
pub spec fn state_at(code: Program, settings: Settings, x: Int, y: Int) -> State? {
  block = try block_of(code, settings, x, y)
  (try block.at_end(code).pixel_at(x, y)).state
}

// How many steps that pixel's block takes without it.
pub spec fn idle_steps_at(code: Program, settings: Settings, x: Int, y: Int) -> Int? {
  block = try block_of(code, settings, x, y)
  index = try block.area.index_at(x, y)
  block.steps(code).count(step => not step.has(index))
}

// The steps of all the blocks.
pub spec fn steps(code: Program, settings: Settings) -> [Step] {
  steps_below(code, settings, covered(code, settings).top)
}

// The steps of all the blocks from this row of the picture down.
pub spec fn steps_below(code: Program, settings: Settings, top: Int) -> [Step] {
  decreases covered(code, settings).bottom() - top

  left = covered(code, settings).left
  first = area_of(code, settings, left, top) else return []
  steps_beside(code, settings, left, top) + steps_below(code, settings, first.top + first.height)
}

// The steps of the block that has this pixel, and of those to its right.
pub spec fn steps_beside(code: Program, settings: Settings, left: Int, top: Int) -> [Step] {
  decreases covered(code, settings).right() - left

  first = area_of(code, settings, left, top) else return []
  at_start(code, settings, first).steps(code)
    + steps_beside(code, settings, first.left + first.width, top)
}

// The block that a pixel is in, before it has run. Blocks tile the picture from its top left, and
// those at the edges of the pixels that run are cut to fit.
pub spec fn block_of(code: Program, settings: Settings, x: Int, y: Int) -> Group? {
  at_start(code, settings, try area_of(code, settings, x, y))
}

pub spec fn area_of(code: Program, settings: Settings, x: Int, y: Int) -> Area? {
  claim if result is some(area) { area.has(x, y) }

  whole = covered(code, settings)
  if not whole.has(x, y) { return none }
  (uncut_left, uncut_top) = (x - x % settings.block.width, y - y % settings.block.height)
  (left, top) = (max(uncut_left, whole.left), max(uncut_top, whole.top))
  Area {
    left,
    top,
    width: min(uncut_left + settings.block.width, whole.right()) - left,
    height: min(uncut_top + settings.block.height, whole.bottom()) - top,
  }
}

// The pixels that run. A texture that compares neighbors runs on whole quads.
pub spec fn covered(code: Program, settings: Settings) -> Area {
  view = settings.view()
  if not code.compares_neighbors() { return view }

  (left, top) = (view.left / 2 * 2, view.top / 2 * 2)
  Area {
    left,
    top,
    width: (view.left + view.width + 1) / 2 * 2 - left,
    height: (view.top + view.height + 1) / 2 * 2 - top,
  }
}

pub spec fn at_start(code: Program, settings: Settings, within: Area) -> Group {
  opaque

  claim result.area == within and result.pixels.size == within.width * within.height
  claim every index, member in result.pixels {
    identical(member, first_state(code, settings, within.x_of(index), within.y_of(index)))
  }

  pixels = range_list(0, within.width * within.height)
    .map(index => first_state(code, settings, within.x_of(index), within.y_of(index)))
  Group { area: within, pixels }
}

pub spec fn first_state(code: Program, settings: Settings, x: Int, y: Int) -> Pixel {
  u = point(x, runs.across(settings.run), settings.size.width)
  v = point(y, runs.down(settings.run), settings.size.height)
  registers = range_list(0, code.register_count).map(register => {
    if register == program.u_register {
      u
    } else if register == program.v_register {
      v
    } else {
      0.0
    }
  })

  return_to = code.outline.exits.map(_ => 0)
  Pixel { at: code.entry, registers, return_to, steps_left: settings.max_steps, state: :running }
}

// The defaults are for a pixel that's in no picture.
spec fn point(coordinate: Int, offset: Offset, side: Side) -> Number {
  position = Size.of(coordinate) else return 0.0
  Number.of((F64(position) + offset) / F64(side)) else 0.0
}

// Blocks don't overlap.
pub proof fn shares_block(code: Program, settings: Settings, within: Area, x: Int, y: Int) {
  require area_of(code, settings, within.left, within.top) == within, within.has(x, y)

  claim area_of(code, settings, x, y) == within
}
