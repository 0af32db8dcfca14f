// Words the reason why one pixel stopped.
import ./area { Position }
import ./arithmetic { Operation }
import ./outside
import ./pixel { Absence, Fault }
import ./settings { Settings }

// `outside` says where the neighbor that the pixel missed is, if that neighbor isn't drawn.
pub data Complaint { fault: Fault, outside: Str? }

// `asker` is the pixel that stopped.
pub fn Complaint.new(fault: Fault, asker: Position, settings: Settings) -> Complaint {
  claim identical(result.fault, fault)

  // The neighbor is said to be outside just if the pixel that was asked isn't drawn.
  claim if fault.cause is :no_neighbor(axis, _) {
    spec x = if axis is :across { area.partner(asker.x) } else { asker.x }
    spec y = if axis is :down { area.partner(asker.y) } else { asker.y }
    result.neighbor()
      == if settings.view().has(x, y) {
        "a neighbor"
      } else if settings.crop is none {
        "a neighbor outside the picture"
      } else {
        "a neighbor outside the crop"
      }
  }

  is_outside =
    fault.cause is :no_neighbor(axis, _) and not settings.view().contains_neighbor(asker, axis)
  Complaint { fault, outside: if is_outside { outside.place(settings) } else { none } }
}

pub fn Complaint.describe(self) -> Text {
  match @fault.cause {
    :no_answer(operation, a, b) => describe_no_answer(operation, a, b)
    :no_neighbor(axis, absence) =>
      "{axis.function} needs {@neighbor()} that {describe_absence(absence)}"
    :out_of_steps => "still running at the limit of --max-steps"
  }
}

fn Complaint.neighbor(self) -> Text {
  if @outside is some(place) { "a neighbor {place}" } else { "a neighbor" }
}

fn describe_absence(absence: Absence) -> Text {
  match absence {
    :in_another_block => "is in another block (give --block even sides)"
    :on_another_path => "is switched off on another path"
    :has_returned => "is switched off because it has returned"
    :stopped_at(line) => "is switched off because it stopped at line {line}"
  }
}

fn describe_no_answer(operation: Operation, a: F64, b: F64) -> Text {
  match operation {
    :divide | :remainder if b == 0.0 => "division by zero"
    :sqrt => "square root of a negative number"
    :log => "logarithm of zero or a negative number"
    :pow if a == 0.0 => "zero to a negative power"
    :pow if a < 0.0 and b != b.floor() => "fractional power of a negative number"
    else => "the result of `{operation.spelling}` is too large"
  }
}
