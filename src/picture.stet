// Cuts a picture into blocks, and runs each of them.
import ./area { Area, Position, Side }
import ./block { Block }
import ./pixel { Pixel, State, StepCount }
import ./program { Number, Program }
import ./proofs/drawing
import ./proofs/gathering
import ./proofs/in_bounds
import ./proofs/one_path
import ./proofs/quads
import ./proofs/tiling
import ./proofs/together
import ./runs { Offset }
import ./settings { Settings }
import ./tally { Tally }

// `idle_steps` counts the steps that the pixel's block took without it.
pub data Cell { state: State, idle_steps: Int }

// The rows hold just the pixels in view. If others ran just outside it, as neighbors,
// `idle_steps_outside` adds up their idle steps. It's none if none ran.
pub data Picture {
  settings: Settings,
  rows: List<List<Cell>>,
  work: Tally,
  idle_steps_outside: Int?,
}

// The first cell is the pixel here.
pub fn Picture.corner(self) -> Position { @settings.view().corner() }

pub spec fn Picture.has_stopped_pixel(self) -> Bool {
  opaque

  any row in @rows {
    any cell in row { cell.state is :stopped(_) }
  }
}

pub spec fn Picture.is_of(self, code: Program, settings: Settings) -> Bool {
  view = settings.view()
  @settings == settings and @rows.size == view.height and every y, row in @rows {
    row.size == view.width and every x, cell in row {
      cell.state is not :running
        and identical(
          cell.state,
          gathering.state_in_run(code, settings, view.left + x, view.top + y),
        )
    }
  }
}

// u runs from 0 at the left edge to 1 at the right, and v from the top to the bottom. A pixel
// samples its center, unless the run is shifted.
fn starting_pixel(code: Program, settings: Settings, x: Size, y: Size) -> Pixel {
  claim identical(result, tiling.first_state(code, settings, x, y))

  u = point(x, runs.across(settings.run), settings.size.width)
  v = point(y, runs.down(settings.run), settings.size.height)
  Pixel(code, u, v, settings.max_steps)
}

fn point(coordinate: Size, offset: Offset, side: Side) -> Number {
  claim never panics

  (F64(coordinate) + offset) / F64(side)
}

// Runs the pixels in view, with any neighbors that they need from just outside it.
pub fn render(code: Program, settings: Settings) -> Picture {
  claim never panics except [tally.count_is_full]
  claim terminates
  claim result.is_of(code, settings)
  claim result.work.entries == together.entries(tiling.steps(code, settings))
  claim drawing.are_as_alone(result.rows, code, settings, settings.view())
  claim drawing.are_as_in_blocks(result.rows, code, settings, settings.view())
  claim if quads.has_even_blocks(settings) { drawing.is_as_in_quads(result, code) } by {
    drawing.even_blocks_draw_as_quads(result, code)
  }

  claim if one_path.has_one_path(code, settings) { drawing.has_no_waste(result) } by {
    drawing.one_path_wastes_nothing(result, code)
  }

  (whole, view) = (covered(code, settings), settings.view())
  var work = Tally()
  var rows = render_bands(code, settings, whole, edit work)
  idle_steps_outside = if whole == view { none } else { count_idle_outside(rows, whole, view) }
  keep(edit rows, view.top - whole.top, view.height)
  for edit row in rows { keep(edit row, view.left - whole.left, view.width) }
  Picture { settings, rows, work, idle_steps_outside }
}

// `rows` are the cells of `whole`, which reaches at most one pixel past each edge of the view.
fn count_idle_outside(rows: [List<Cell>], whole: Area, view: Area) -> Int {
  var total = 0
  for y, row in rows {
    if view.top <= whole.top + y < view.bottom() {
      if whole.left < view.left { total = tally.add(total, row[0].idle_steps) }
      if whole.right() > view.right() { total = tally.add(total, row[row.size - 1].idle_steps) }
    } else {
      for cell in row { total = tally.add(total, cell.idle_steps) }
    }
  }

  total
}

// Leaves just `count` items, from the one at `first`.
fn keep<T>(edit items: List<T>, first: Size, count: Size) {
  items.truncate(first + count)
  items.remove_range(0, first)
}

// Where the edge of a crop or of an odd-sized picture cuts quads, the pixels along it have
// neighbors just outside. If they're needed, they run like any other pixel, and are then left out.
fn covered(code: Program, settings: Settings) -> Area {
  claim result == tiling.covered(code, settings)

  view = settings.view()
  unit = if code.compares_neighbors() { 2 } else { 1 }
  (left, top) = (view.left - view.left % unit, view.top - view.top % unit)
  Area {
    left,
    top,
    width: view.right().round_up(unit) - left,
    height: view.bottom().round_up(unit) - top,
  }
}

// Runs each row of blocks. Those at the edges are cut to fit, so only branching makes a pixel idle.
fn render_bands(
  code: Program,
  settings: Settings,
  whole: Area,
  edit work: Tally,
) -> List<List<Cell>> {
  proved require whole == tiling.covered(code, settings) and work.entries.is_empty()

  claim work.entries == together.entries(tiling.steps(code, settings))
  claim result.size == whole.height and every row in result { row.size == whole.width }
  claim drawing.are_as_alone(result, code, settings, whole)
  claim drawing.are_as_in_blocks(result, code, settings, whole)

  var rows = List<List<Cell>>()
  while rows.size < whole.height {
    invariant rows.size <= whole.height and every row in rows { row.size == whole.width }
    invariant rows.size == 0
      or rows.size == whole.height
      or (whole.top + rows.size) % settings.block.height == 0
    invariant work.entries
        + together.entries(tiling.steps_below(code, settings, whole.top + rows.size))
      == together.entries(tiling.steps(code, settings))
    invariant drawing.are_as_in_blocks(rows, code, settings, whole)

    // The prover can find this one itself, but only by its longer search.
    invariant drawing.are_as_alone(rows, code, settings, whole)

    top = whole.top + rows.size
    band = Area { ..whole, top, height: block_span(top, whole.bottom(), settings.block.height) }
    rows.append(render_band(code, settings, band, edit work))
  }

  rows
}

// Runs one row of blocks.
fn render_band(
  code: Program,
  settings: Settings,
  band: Area,
  edit work: Tally,
) -> List<List<Cell>> {
  spec whole = tiling.covered(code, settings)
  proved require band.left == whole.left and band.width == whole.width
  proved require band.top == whole.top
    or (band.top > whole.top and band.top % settings.block.height == 0)
  proved require band.height == block_span(band.top, whole.bottom(), settings.block.height)

  claim work.entries
    == old work.entries + together.entries(tiling.steps_beside(code, settings, band.left, band.top))
  claim result.size == band.height and every row in result { row.size == band.width }
  claim drawing.are_as_alone(result, code, settings, band)
  claim drawing.are_as_in_blocks(result, code, settings, band)

  var rows = List.filled(band.height, List<Cell>()), left = band.left
  while left < band.right() {
    invariant left == band.left or left == band.right() or left % settings.block.width == 0
    invariant work.entries + together.entries(tiling.steps_beside(code, settings, left, band.top))
      == old work.entries
        + together.entries(tiling.steps_beside(code, settings, band.left, band.top))
    invariant rows.size == band.height and every row in rows { row.size == left - band.left }
    invariant drawing.are_as_in_blocks(rows, code, settings, band)

    width = block_span(left, band.right(), settings.block.width)
    cells = render_block(code, settings, Area { ..band, left, width }, edit work)
    for y in 0..band.height { rows[y].extend(cells[y * width..(y + 1) * width]) }
    left += width
  }

  rows
}

// How many of a block's columns or rows there are from `start` on, if it's cut off at `end`.
fn block_span(start: Int, end: Int, block_side: Side) -> Int {
  min(block_side - start % block_side, end - start)
}

fn render_block(code: Program, settings: Settings, within: Area, edit work: Tally) -> List<Cell> {
  proved require tiling.area_of(code, settings, within.left, within.top) == within

  claim never panics except [tally.count_is_full]
  claim work.entries
    == old work.entries + together.entries(tiling.at_start(code, settings, within).steps(code))
  claim result.size == within.width * within.height
  claim every index, cell in result {
    drawing.is_as_in_block(cell, code, settings, within.x_of(index), within.y_of(index))
  }

  claim every index, cell in result {
    drawing.is_as_alone(
      cell,
      code,
      settings,
      within.coordinate(index, :across),
      within.coordinate(index, :down),
    )
  }

  var group = starting_block(code, settings, within)
  spec start = tiling.at_start(code, settings, within)
  steps = group.run(code, edit work)
  prove every index, ended in group.pixels {
    tiling.state_at(code, settings, within.x_of(index), within.y_of(index)) is some(state)
      and identical(ended.state, state)
      and tiling.idle_steps_at(code, settings, within.x_of(index), within.y_of(index))
        == steps - (settings.max_steps - ended.steps_left)
      and ended.steps_left <= settings.max_steps
  } by {
    area.index_of_position(within, index)
    together.counts_own_steps(code, start, index)
    tiling.shares_block(code, settings, within, within.x_of(index), within.y_of(index))
  }

  prove every ended in group.pixels { ended.steps_left <= settings.max_steps }
  group.pixels.map(ended => cell_of(ended, steps, settings))
}

pub inline fn starting_block(code: Program, settings: Settings, within: Area) -> Block {
  require within.left < 1 << 31, within.top < 1 << 31

  claim never panics
  claim identical(result.group(), tiling.at_start(code, settings, within))
  claim in_bounds.holds_group(code, result.group())

  pixels = List.filled_by(within.width * within.height, index => {
    (x, y) = (within.coordinate(index, :across), within.coordinate(index, :down))
    starting_pixel(code, settings, x, y)
  })

  Block { area: within, pixels }
}

fn cell_of(ended: Pixel, block_steps: StepCount, settings: Settings) -> Cell {
  Cell { state: ended.state, idle_steps: block_steps - (settings.max_steps - ended.steps_left) }
}
