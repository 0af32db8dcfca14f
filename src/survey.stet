// Draws the shifted runs of a picture, and gathers each pixel's outcome.
import ./outcome { Outcome }
import ./picture { Picture, Settings }
import ./program { Program }
import ./runs { Run }

// The code and the settings are kept so that a pixel can be run again, to find the line to blame.
pub data Survey { code: Program, settings: Settings, rows: List<List<Outcome>> }

// `ordinary` is the picture that has already been drawn with these settings.
pub fn of(code: Program, settings: Settings, ordinary: Picture) -> Survey {
  rows = ordinary.rows.map(row => row.map(cell => Outcome(cell.state)))
  var surveyed = Survey { code, settings, rows }
  for run in 0..runs.count {
    // No later run could change anything, and each might sit through the same endless loop.
    if not surveyed.has_measured_pixel() { break }

    if run == runs.ordinary {
      surveyed.add(run, ordinary)
    } else {
      surveyed.add(run, picture.render(code, Settings { ..settings, run }))
    }
  }

  surveyed
}

fn Survey.has_measured_pixel(self) -> Bool {
  @rows.any(row => row.any(pixel => pixel is :measured(_)))
}

fn Survey.add(edit self, run: Run, drawn: Picture) {
  for y, edit row in @rows {
    for x, edit pixel in row { pixel = pixel.with_run(run, drawn.rows[y][x].state) }
  }
}
