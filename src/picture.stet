// Cuts a picture into blocks, and runs each of them.
import ./alone
import ./area { Area, Position, Side }
import ./block { Block }
import ./bounds
import ./gathering
import ./paths
import ./pixel { Pixel, State, StepCount }
import ./program { Number, Program }
import ./quads
import ./runs { Offset }
import ./settings { Settings }
import ./tally { Tally }
import ./tiling
import ./together

// `idle_steps` counts the steps that the pixel's block took without it.
pub data Cell { state: State, idle_steps: Int }

// The rows hold just the pixels in view. `has_unseen` says whether any others ran, as neighbors.
pub data Picture { settings: Settings, rows: List<List<Cell>>, work: Tally, has_unseen: Bool }

// The first cell is the pixel here.
pub fn Picture.corner(self) -> Position { @settings.view().corner() }

pub spec fn Picture.has_stopped_pixel(self) -> Bool {
  opaque

  any row in @rows {
    any cell in row { cell.state is :stopped(_) }
  }
}

pub spec fn Picture.is_of(self, code: Program, settings: Settings) -> Bool {
  view = settings.view()
  @settings == settings and @rows.size == view.height and every y, row in @rows {
    row.size == view.width and every x, cell in row {
      cell.state is not :running
        and identical(cell.state, gathering.state_at(code, settings, view.left + x, view.top + y))
    }
  }
}

// u runs from 0 at the left edge to 1 at the right, and v from the top to the bottom. A pixel
// samples its center, unless the run is shifted.
fn starting_pixel(code: Program, settings: Settings, x: Size, y: Size) -> Pixel {
  claim identical(result, tiling.first_state(code, settings, x, y))

  u = point(x, runs.across(settings.run), settings.size.width)
  v = point(y, runs.down(settings.run), settings.size.height)
  Pixel(code, u, v, settings.max_steps)
}

fn point(coordinate: Size, offset: Offset, side: Side) -> Number {
  claim never panics

  (F64(coordinate) + offset) / F64(side)
}

// The blocks at the edges of the view are cut to fit, so only branching makes a pixel idle.
pub fn render(code: Program, settings: Settings) -> Picture {
  spec view = settings.view()
  claim never panics except [tally.count_is_full]
  claim terminates
  claim result.rows.size == view.height
  claim every row in result.rows { row.size == view.width }
  claim every row in result.rows {
    every cell in row { cell.state is not :running }
  }

  claim every y, row in result.rows {
    every x, cell in row {
      is_as_alone(cell, code, settings, view.left + x, view.top + y)
    }
  }

  claim every y, row in result.rows {
    every x, cell in row {
      is_as_in_block(cell, code, settings, view.left + x, view.top + y)
    }
  }

  claim if quads.has_even_blocks(settings) {
    every y, row in result.rows {
      every x, cell in row {
        identical(
          tiling.state_at(code, quads.in_quads(settings), view.left + x, view.top + y),
          cell.state,
        )
      }
    }
  }

  claim result.is_of(code, settings)
  claim result.work.entries == together.entries(tiling.steps(code, settings))
  claim if paths.has_one_path(code, settings) {
    every entry in result.work.entries { entry.idle == 0 } and every row in result.rows {
      every cell in row { cell.idle_steps == 0 }
    }
  }

  whole = covered(code, settings)
  var rows = List<List<Cell>>(), work = Tally()
  while rows.size < whole.height {
    invariant rows.size <= whole.height and every row in rows { row.size == whole.width }
    invariant rows.size == 0
      or rows.size == whole.height
      or (whole.top + rows.size) % settings.block.height == 0
    invariant work.entries
        + together.entries(tiling.steps_below(code, settings, whole.top + rows.size))
      == together.entries(tiling.steps(code, settings))
    invariant every y, row in rows {
      every x, cell in row {
        is_as_in_block(cell, code, settings, whole.left + x, whole.top + y)
      }
    }

    // The prover can find this one itself, but only by its longer search.
    invariant every y, row in rows {
      every x, cell in row {
        is_as_alone(cell, code, settings, whole.left + x, whole.top + y)
      }
    }

    top = whole.top + rows.size
    band = Area { ..whole, top, height: block_span(top, whole.bottom(), settings.block.height) }
    rows.append(render_band(code, settings, band, edit work))
  }

  shown = settings.view()
  keep(edit rows, shown.top - whole.top, shown.height)
  for edit row in rows { keep(edit row, shown.left - whole.left, shown.width) }

  // Saying again what the cells that are left hold spares the prover a long search.
  prove every y, row in rows {
    every x, cell in row {
      is_as_in_block(cell, code, settings, view.left + x, view.top + y)
    }
  }

  prove every y, row in rows {
    every x, cell in row {
      if quads.has_even_blocks(settings) {
        identical(
          tiling.state_at(code, quads.in_quads(settings), view.left + x, view.top + y),
          cell.state,
        )
      }
    }
  } by {
    quads.block_size_is_ignored(code, settings, view.left + x, view.top + y)
  }

  prove every y, row in rows {
    every x, cell in row {
      if paths.has_one_path(code, settings) { cell.idle_steps == 0 }
    }
  } by {
    paths.no_pixel_is_idle(code, settings, view.left + x, view.top + y)
  }

  prove if paths.has_one_path(code, settings) {
    every entry in work.entries { entry.idle == 0 }
  } by {
    paths.no_line_is_idle(code, settings)
  }

  has_unseen = whole != shown
  Picture { settings, rows, work, has_unseen }
}

// Leaves just `count` items, from the one at `first`.
fn keep<T>(edit items: List<T>, first: Size, count: Size) {
  items.truncate(first + count)
  items.remove_range(0, first)
}

// Unless the texture compares neighbors, the cell has what the pixel at x, y gets by running alone.
// Nothing here depends on the block size.
spec fn is_as_alone(cell: Cell, code: Program, settings: Settings, x: Int, y: Int) -> Bool {
  code.compares_neighbors()
    or identical(cell.state, alone.at_end(code, tiling.first_state(code, settings, x, y)).state)
}

// With or without comparisons, the cell has what the pixel at x, y gets in its block.
spec fn is_as_in_block(cell: Cell, code: Program, settings: Settings, x: Int, y: Int) -> Bool {
  opaque

  claim if result { cell.state is not :running }

  cell.state is not :running
    and tiling.state_at(code, settings, x, y) is some(state)
    and identical(cell.state, state)
    and tiling.idle_steps_at(code, settings, x, y) == cell.idle_steps
}

// Where the edge of a crop or of an odd-sized picture cuts quads, the pixels along it have
// neighbors just outside. If they're needed, they run like any other pixel, and are then left out.
fn covered(code: Program, settings: Settings) -> Area {
  claim result == tiling.covered(code, settings)

  view = settings.view()
  unit = if code.compares_neighbors() { 2 } else { 1 }
  (left, top) = (view.left - view.left % unit, view.top - view.top % unit)
  Area {
    left,
    top,
    width: view.right().round_up(unit) - left,
    height: view.bottom().round_up(unit) - top,
  }
}

// How many of a block's columns or rows there are from `start` on, if it's cut off at `end`.
fn block_span(start: Int, end: Int, block_side: Side) -> Int {
  min(block_side - start % block_side, end - start)
}

// Runs one row of blocks.
fn render_band(
  code: Program,
  settings: Settings,
  band: Area,
  edit work: Tally,
) -> List<List<Cell>> {
  spec whole = tiling.covered(code, settings)
  proved require band.left == whole.left and band.width == whole.width
  proved require band.top == whole.top
    or (band.top > whole.top and band.top % settings.block.height == 0)
  proved require band.height == block_span(band.top, whole.bottom(), settings.block.height)

  claim work.entries
    == old work.entries + together.entries(tiling.steps_beside(code, settings, band.left, band.top))
  claim result.size == band.height and every row in result { row.size == band.width }
  claim every y, row in result {
    every x, cell in row {
      is_as_alone(cell, code, settings, band.left + x, band.top + y)
    }
  }

  claim every y, row in result {
    every x, cell in row {
      is_as_in_block(cell, code, settings, band.left + x, band.top + y)
    }
  }

  var rows = List.filled(band.height, List<Cell>()), left = band.left
  while left < band.right() {
    invariant left == band.left or left == band.right() or left % settings.block.width == 0
    invariant work.entries + together.entries(tiling.steps_beside(code, settings, left, band.top))
      == old work.entries
        + together.entries(tiling.steps_beside(code, settings, band.left, band.top))
    invariant rows.size == band.height and every row in rows { row.size == left - band.left }
    invariant every y, row in rows {
      every x, cell in row {
        is_as_in_block(cell, code, settings, band.left + x, band.top + y)
      }
    }

    width = block_span(left, band.right(), settings.block.width)
    cells = render_block(code, settings, Area { ..band, left, width }, edit work)
    for y in 0..band.height { rows[y].extend(cells[y * width..(y + 1) * width]) }
    left += width
  }

  rows
}

fn render_block(code: Program, settings: Settings, within: Area, edit work: Tally) -> List<Cell> {
  proved require tiling.area_of(code, settings, within.left, within.top) == within

  claim never panics except [tally.count_is_full]
  claim work.entries
    == old work.entries + together.entries(tiling.at_start(code, settings, within).steps(code))
  claim result.size == within.width * within.height
  claim every index, cell in result {
    is_as_in_block(cell, code, settings, within.x_of(index), within.y_of(index))
  }

  claim every index, cell in result {
    is_as_alone(
      cell,
      code,
      settings,
      within.coordinate(index, :across),
      within.coordinate(index, :down),
    )
  }

  var group = starting_block(code, settings, within)
  spec start = tiling.at_start(code, settings, within)
  steps = group.run(code, edit work)
  prove every index, ended in group.pixels {
    tiling.state_at(code, settings, within.x_of(index), within.y_of(index)) is some(state)
      and identical(ended.state, state)
      and tiling.idle_steps_at(code, settings, within.x_of(index), within.y_of(index))
        == steps - (settings.max_steps - ended.steps_left)
      and ended.steps_left <= settings.max_steps
  } by {
    area.index_of_position(within, index)
    together.counts_own_steps(code, start, index)
    tiling.shares_block(code, settings, within, within.x_of(index), within.y_of(index))
  }

  prove every ended in group.pixels { ended.steps_left <= settings.max_steps }
  group.pixels.map(ended => cell_of(ended, steps, settings))
}

pub inline fn starting_block(code: Program, settings: Settings, within: Area) -> Block {
  require within.left < 1 << 31, within.top < 1 << 31

  claim never panics
  claim identical(result.group(), tiling.at_start(code, settings, within))
  claim bounds.holds_group(code, result.group())

  pixels = List.filled_by(within.width * within.height, index => {
    (x, y) = (within.coordinate(index, :across), within.coordinate(index, :down))
    starting_pixel(code, settings, x, y)
  })

  Block { area: within, pixels }
}

fn cell_of(ended: Pixel, block_steps: StepCount, settings: Settings) -> Cell {
  Cell { state: ended.state, idle_steps: block_steps - (settings.max_steps - ended.steps_left) }
}
