// Prints pixels' colors as numbers. Unlike in the preview, they aren't clamped.
import unicode
import ./area { Area, Position }
import ./complaint { Complaint }
import ./picture { Picture }

// The corners and the center.
pub fn landmarks(view: Area) -> List<Position> {
  (right, bottom) = (view.width - 1, view.height - 1)
  var positions = List<Position>()
  for (x, y) in [
    (0, 0),
    (right, 0),
    (view.width / 2, view.height / 2),
    (0, bottom),
    (right, bottom),
  ] {
    _ = positions.push_unique(view.corner().moved(x, y))
  }

  positions
}

// A table for a person to read. The positions have to be in view.
pub fn sample(drawn: Picture, positions: [Position]) -> Text {
  var rows: List<List<Text>> = [["pixel", "red", "green", "blue"]]
  corner = drawn.corner()
  for position in positions {
    rows.push(match drawn.rows[position.y - corner.y][position.x - corner.x].state {
      :finished(color) => [
        "{position}",
        rounded(color.red),
        rounded(color.green),
        rounded(color.blue),
      ]
      :stopped(fault) => [
        "{position}",
        "-",
        "-",
        "-",
        reason(Complaint(fault, position, drawn.settings)),
      ]
      :running => panic("a picture's pixels have all ended")
    })
  }

  unicode.format_table(rows, [:right, :right, :right, :right])
}

// One line for each pixel in one of the rows drawn, with every digit, for another program to read.
pub fn of_row(drawn: Picture, row: Size) -> Text {
  var lines = ""
  for column, cell in drawn.rows[row] {
    Position { x, y } = drawn.corner().moved(column, row)
    match cell.state {
      :finished(color) => lines.add("{x} {y} {color.red} {color.green} {color.blue}\n")
      :stopped(fault) => {
        complaint = Complaint(fault, Position { x, y }, drawn.settings)
        lines.add("{x} {y} {reason(complaint)}\n")
      }
      :running => panic("a picture's pixels have all ended")
    }
  }

  lines
}

// Without an exponent, a huge value would stretch its column by hundreds of digits.
fn rounded(channel: F64) -> Text {
  if channel.abs() < 1e15 { channel.round_to(4).to_fixed(4) } else { "{channel}" }
}

fn reason(complaint: Complaint) -> Text {
  "stopped at line {complaint.fault.line}: {complaint.describe()}"
}
