// Words the reasons why pixels stopped.
import ./area { Position }
import ./arithmetic { Operation }
import ./outcome { Outcome }
import ./outside
import ./picture { Cell, Picture }
import ./pixel { Absence, Cause, Fault }
import ./program { Axis }
import ./settings { Settings }
import ./survey { Survey }

type Sightings { first: Position, count: Int }

// The key is an error's line and its description.
type Seen = Map<(Int, Text), Sightings>

// Returns a message for each different error on each line, in the order of the lines.
pub fn summarize(drawn: Picture) -> List<Text> {
  claim result.is_empty() == not drawn.has_stopped_pixel()

  var seen: Seen = Map()
  for y, row in drawn.rows {
    for x, cell in row {
      invariant seen.is_empty()
        == (has_no_fault(row[..x]) and every earlier in drawn.rows[..y] { has_no_fault(earlier) })

      if cell.state is :stopped(fault) {
        record(edit seen, fault, drawn.corner().moved(x, y), drawn.settings)
      }
    }
  }

  in_words(seen)
}

// Does the same for the pixels that stopped only in shifted runs.
pub fn summarize_shifted(surveyed: Survey) -> List<Text> {
  claim result.is_empty() == not surveyed.has_shifted_error()

  var seen: Seen = Map()
  for y, row in surveyed.rows {
    for x, ended in row {
      invariant seen.is_empty()
        == (has_no_shifted_fault(row[..x])
          and every earlier in surveyed.rows[..y] { has_no_shifted_fault(earlier) })

      if ended is :stopped_when_shifted(fault) {
        record(edit seen, fault, surveyed.corner().moved(x, y), surveyed.settings)
      }
    }
  }

  in_words(seen).map(message => "{message} (shifted)")
}

fn record(edit seen: Seen, fault: Fault, position: Position, settings: Settings) {
  key = (fault.line, describe(fault.cause, position, settings))
  seen.get_or_insert(key, Sightings { first: position, count: 0 }).count += 1
}

fn in_words(seen: Seen) -> List<Text> {
  seen.entry_list().sorted_by(entry => entry.key.0).map(entry => {
    (line, description) = entry.key
    others = if entry.value.count > 1 { " and {entry.value.count - 1} more" } else { "" }
    "line {line}: {description}, at pixel {entry.value.first}{others}"
  })
}

spec fn has_no_fault(cells: [Cell]) -> Bool {
  every cell in cells { cell.state is not :stopped(_) }
}

spec fn has_no_shifted_fault(outcomes: [Outcome]) -> Bool {
  every ended in outcomes { ended is not :stopped_when_shifted(_) }
}

// `position` is that of the pixel that stopped.
pub fn describe(cause: Cause, position: Position, settings: Settings) -> Text {
  match cause {
    :no_answer(operation, a, b) => describe_no_answer(operation, a, b)
    :no_neighbor(axis, absence) => {
      neighbor = describe_neighbor(position, axis, settings)
      "{axis.function} needs {neighbor} that {describe_absence(absence)}"
    }
    :out_of_steps => "still running at the limit of --max-steps"
  }
}

fn describe_neighbor(asker: Position, axis: Axis, settings: Settings) -> Text {
  // It's said to be outside just if the pixel that was asked isn't drawn.
  spec view = settings.view()
  spec x = if axis is :across { area.partner(asker.x) } else { asker.x }
  spec y = if axis is :down { area.partner(asker.y) } else { asker.y }
  claim result
    == if 0 <= x - view.left < view.width and 0 <= y - view.top < view.height {
      "a neighbor"
    } else if settings.crop is none {
      "a neighbor outside the picture"
    } else {
      "a neighbor outside the crop"
    }

  if settings.view().contains_neighbor(asker, axis) { return "a neighbor" }
  "a neighbor {outside.place(settings)}"
}

fn describe_absence(absence: Absence) -> Text {
  match absence {
    :in_another_block => "is in another block (give --block even sides)"
    :on_another_path => "is switched off on another path"
    :has_returned => "is switched off because it has returned"
    :stopped_at(line) => "is switched off because it stopped at line {line}"
  }
}

fn describe_no_answer(operation: Operation, a: F64, b: F64) -> Text {
  match operation {
    :divide | :remainder if b == 0.0 => "division by zero"
    :sqrt => "square root of a negative number"
    :log => "logarithm of zero or a negative number"
    :pow if a == 0.0 => "zero to a negative power"
    :pow if a < 0.0 and b != b.floor() => "fractional power of a negative number"
    else => "the result of `{operation.spelling}` is too large"
  }
}
