// Draws the shifted runs of a picture, and gathers each pixel's outcome.
import ./area { Position }
import ./outcome { Outcome }
import ./picture { Cell, Picture }
import ./program { Program }
import ./proofs/gathering
import ./runs { Run }
import ./settings { Settings }

// The code and the settings are kept so that a pixel can be run again, to find the line to blame.
pub data Survey { code: Program, settings: Settings, rows: List<List<Outcome>> }

// As in a picture, the first outcome is that of the pixel here.
pub fn Survey.corner(self) -> Position { @settings.view().corner() }

pub spec fn Survey.has_shifted_error(self) -> Bool {
  opaque

  any row in @rows {
    any pixel in row { pixel is :stopped_when_shifted(_) }
  }
}

pub spec fn Survey.is_of(self, code: Program, settings: Settings) -> Bool {
  identical(@code, code) and @settings == settings and @has_runs(gathering.run_count)
}

// Each pixel in view has the outcome of its own first `count` runs.
spec fn Survey.has_runs(self, count: Int) -> Bool {
  require 0 <= count <= gathering.run_count

  view = @settings.view()
  @rows.size == view.height and every y, row in @rows {
    row.size == view.width and every x, pixel in row {
      states = gathering.states_at(@code, @settings, view.left + x, view.top + y)
      identical(gathering.gathered(states, count), pixel)
    }
  }
}

pub fn of(code: Program, settings: Settings, ordinary: Picture) -> Survey {
  proved require settings.run == runs.ordinary and ordinary.is_of(code, settings)

  claim result.is_of(code, settings)

  // If every pixel has stopped already, the report doesn't wait for another run.
  spec have_all_stopped = every row in ordinary.rows {
    every cell in row { cell.state is :stopped(_) }
  }

  claim if have_all_stopped { picture.render never called }

  spec corner = ordinary.corner()
  rows = ordinary.rows.map(row => row.map(cell => Outcome(cell.state)))
  var surveyed = Survey { code, settings, rows }
  for run in 0..runs.count {
    invariant surveyed.has_runs(run)
    invariant if have_all_stopped { not surveyed.has_measured_pixel() }

    // No later run could change anything, and each might sit through the same endless loop.
    if not surveyed.has_measured_pixel() {
      prove every y, row in surveyed.rows {
        every x, pixel in row {
          identical(
            gathering.gathered(
              gathering.states_at(code, settings, corner.x + x, corner.y + y),
              gathering.run_count,
            ),
            pixel,
          )
        }
      } by {
        gathering.stays_stopped(
          gathering.states_at(code, settings, corner.x + x, corner.y + y),
          run,
        )
      }

      break
    }

    if run == runs.ordinary {
      surveyed.add(run, ordinary)
    } else {
      surveyed.add(run, picture.render(code, Settings { ..settings, run }))
    }
  }

  surveyed
}

fn Survey.has_measured_pixel(self) -> Bool {
  @rows.any(row => row.any(pixel => pixel is :measured(_)))
}

fn Survey.add(edit self, run: Run, drawn: Picture) {
  proved require @has_runs(run) and drawn.is_of(@code, Settings { ..@settings, run })

  claim @has_runs(run + 1)

  for y, edit row in @rows { add_row(edit row, run, drawn.rows[y]) }
}

fn add_row(edit row: List<Outcome>, run: Run, cells: [Cell]) {
  proved require cells.size == row.size and every cell in cells { cell.state is not :running }

  claim row.size == old row.size
  claim every x, pixel in row { identical(pixel, (old row)[x].with_run(run, cells[x].state)) }

  for x, edit pixel in row { pixel = pixel.with_run(run, cells[x].state) }
}
