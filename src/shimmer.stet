// Shows where a texture shimmers: in the picture, and in the source.
import unicode
import ./blame
import ./outcome { Outcome, Spread }
import ./preview
import ./survey { Survey }

// One digit for each pixel. Only a pixel that doesn't shimmer is blank.
pub fn map(surveyed: Survey) -> Text { preview.framed(surveyed.rows, mark) + summary(surveyed) }

fn mark(pixel: Outcome) -> Text {
  // An error never looks like a measurement, and a measurement never looks like an error.
  claim (result == "?" or result == "!") == (pixel is not :measured(_))

  :measured(spread) = pixel else return preview.shade(pixel.smooth_state())
  if shimmers(spread) { "{(spread.shimmer() * 10.0).to_int_clamped(1, 9)}" } else { " " }
}

fn shimmers(spread: Spread) -> Bool { spread.shimmer() >= 0.1 }

fn summary(surveyed: Survey) -> Text {
  var measured = 0, shimmering = 0, total = 0.0
  for row in surveyed.rows {
    for pixel in row {
      :measured(spread) = pixel else continue
      measured += 1
      shimmering += Int(shimmers(spread))
      total += spread.shimmer()
    }
  }

  mean = if measured == 0 { "" } else { " Mean {(total / F64(measured)).to_fixed(4)}." }
  "{shimmering.with_commas()} of {measured.with_commas()} pixels shimmer.{mean}\n"
}

// Counts the shimmering pixels by the line to blame. It's empty if there are none.
pub fn by_line(surveyed: Survey, source: Str) -> Text {
  var counts = Map<Int, Int>(), unexplained = 0
  for y, row in surveyed.rows {
    for x, pixel in row {
      :measured(spread) = pixel else continue
      if not shimmers(spread) { continue }
      position = surveyed.corner().moved(x, y)
      match blame.line(surveyed.code, surveyed.settings, position, spread.furthest) {
        some(line) => counts.increment(line)
        none => unexplained += 1
      }
    }
  }

  if counts.is_empty() and unexplained == 0 { return "" }

  lines = source.lines()
  var rows: List<List<Text>> = [["line", "pixels", "source"]]
  for entry in counts.entry_list().sorted_by(each => (-each.value, each.key)) {
    text = lines[entry.key - 1].trim().replace("\t", "  ")
    rows.push(["{entry.key}", entry.value.with_commas(), text])
  }

  if unexplained > 0 { rows.push(["-", unexplained.with_commas()]) }
  unicode.format_table(rows, [:right, :right])
}
