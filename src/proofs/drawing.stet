// What a drawn picture's cells have to hold, and proofs of what follows. Only claims use this.
import ../area { Area }
import ../picture { Cell, Picture }
import ../program { Program }
import ../settings { Settings }
import ./alone
import ./one_path
import ./quads
import ./tiling
import ./together

// Unless the texture compares neighbors, the cell has what the pixel at x, y gets by running alone.
// Nothing here depends on the block size.
pub spec fn is_as_alone(cell: Cell, code: Program, settings: Settings, x: Int, y: Int) -> Bool {
  code.compares_neighbors()
    or identical(cell.state, alone.at_end(code, tiling.first_state(code, settings, x, y)).state)
}

// With or without comparisons, the cell has what the pixel at x, y gets in its block.
pub spec fn is_as_in_block(cell: Cell, code: Program, settings: Settings, x: Int, y: Int) -> Bool {
  opaque

  claim if result { cell.state is not :running }

  cell.state is not :running
    and tiling.state_at(code, settings, x, y) is some(state)
    and identical(cell.state, state)
    and tiling.idle_steps_at(code, settings, x, y) == cell.idle_steps
}

// These two say the same of rows of cells, whose first is the top left pixel of `within`.
pub spec fn are_as_alone(
  rows: [List<Cell>],
  code: Program,
  settings: Settings,
  within: Area,
) -> Bool {
  every y, row in rows {
    every x, cell in row {
      is_as_alone(cell, code, settings, within.left + x, within.top + y)
    }
  }
}

pub spec fn are_as_in_blocks(
  rows: [List<Cell>],
  code: Program,
  settings: Settings,
  within: Area,
) -> Bool {
  every y, row in rows {
    every x, cell in row {
      is_as_in_block(cell, code, settings, within.left + x, within.top + y)
    }
  }
}

// Each cell has what its pixel gets when its quad runs alone.
pub spec fn is_as_in_quads(drawn: Picture, code: Program) -> Bool {
  (view, in_quads) = (drawn.settings.view(), quads.in_quads(drawn.settings))
  every y, row in drawn.rows {
    every x, cell in row {
      identical(tiling.state_at(code, in_quads, view.left + x, view.top + y), cell.state)
    }
  }
}

// No line and no pixel was ever idle.
pub spec fn has_no_waste(drawn: Picture) -> Bool {
  every entry in drawn.work.entries { entry.idle == 0 } and every row in drawn.rows {
    every cell in row { cell.idle_steps == 0 }
  }
}

pub proof fn even_blocks_draw_as_quads(drawn: Picture, code: Program) {
  spec settings = drawn.settings
  spec view = settings.view()

  require quads.has_even_blocks(settings), are_as_in_blocks(drawn.rows, code, settings, view)

  claim is_as_in_quads(drawn, code)

  prove every y, row in drawn.rows {
    every x, cell in row {
      identical(
        tiling.state_at(code, quads.in_quads(settings), view.left + x, view.top + y),
        cell.state,
      )
    }
  } by {
    quads.even_block_ends_as_quad(code, settings, view.left + x, view.top + y)
  }
}

pub proof fn one_path_wastes_nothing(drawn: Picture, code: Program) {
  spec settings = drawn.settings
  spec view = settings.view()

  require one_path.has_one_path(code, settings), are_as_in_blocks(drawn.rows, code, settings, view)
  require drawn.work.entries == together.entries(tiling.steps(code, settings))

  claim has_no_waste(drawn)

  one_path.no_line_is_idle(code, settings)
  prove every y, row in drawn.rows {
    every x, cell in row { cell.idle_steps == 0 }
  } by {
    one_path.no_pixel_is_idle(code, settings, view.left + x, view.top + y)
  }
}
