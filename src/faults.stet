// Lists the errors of a picture's pixels, with the first pixel and a count for each.
import ./area { Position }
import ./complaint { Complaint }
import ./picture { Picture }
import ./pixel { Fault }
import ./settings { Settings }
import ./survey { Survey }

type Sightings { first: Position, count: Int }

// The key is an error's line and its description.
type Seen = Map<(Int, Text), Sightings>

// Returns a message for each different error on each line, in the order of the lines.
pub fn summarize(drawn: Picture) -> List<Text> {
  claim result.is_empty() == not drawn.has_stopped_pixel()

  in_words(gather(drawn.rows, drawn.settings, cell => {
    if cell.state is :stopped(fault) { fault } else { none }
  }))
}

// Does the same for the pixels that stopped only in shifted runs.
pub fn summarize_shifted(surveyed: Survey) -> List<Text> {
  claim result.is_empty() == not surveyed.has_shifted_error()

  seen = gather(surveyed.rows, surveyed.settings, ended => {
    if ended is :stopped_when_shifted(fault) { fault } else { none }
  })

  in_words(seen).map(message => "{message} (shifted)")
}

// `rows` have an item for each pixel in view.
fn gather<T>(rows: [List<T>], settings: Settings, fault_of: fn(T) -> Fault?) -> Seen {
  claim result.is_empty() == every row in rows { has_no_fault(row, fault_of) }

  corner = settings.view().corner()
  var seen: Seen = Map()
  for y, row in rows {
    for x, pixel in row {
      invariant seen.is_empty()
        == (has_no_fault(row[..x], fault_of)
          and every earlier in rows[..y] { has_no_fault(earlier, fault_of) })

      fault = fault_of(pixel) else continue
      position = corner.moved(x, y)
      key = (fault.line, Complaint(fault, position, settings).describe())
      seen.get_or_insert(key, Sightings { first: position, count: 0 }).count += 1
    }
  }

  seen
}

spec fn has_no_fault<T>(pixels: [T], fault_of: fn(T) -> Fault?) -> Bool {
  every pixel in pixels { fault_of(pixel) is none }
}

fn in_words(seen: Seen) -> List<Text> {
  seen.entry_list().sorted_by(entry => entry.key.0).map(entry => {
    (line, description) = entry.key
    others = if entry.value.count > 1 { " and {entry.value.count - 1} more" } else { "" }
    "line {line}: {description}, at pixel {entry.value.first}{others}"
  })
}
