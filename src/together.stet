// What it means to run a group of pixels in lockstep. Only claims use this.
import ./alone
import ./area { Area }
import ./pixel { Pixel, Reply }
import ./program { Address, Axis, Instruction, Operand, Register }

// The pixels fill the area, row by row.
pub spec data Group { area: Area, pixels: [Pixel] }

// The pixel in this column and row of the picture, or none if it isn't in the group.
pub spec fn Group.pixel_at(self, x: Int, y: Int) -> Pixel? { @pixels.get(try @area.index_at(x, y)) }

pub spec fn is_on(member: Pixel, address: Address) -> Bool {
  member.state is :running and member.at == address
}

// The pixel at `index`, once the group has run the instruction at `address`.
pub spec fn Group.moved(self, index: Int, instruction: Instruction, address: Address) -> Pixel {
  require 0 <= index < @pixels.size

  before = @pixels[index]
  if not is_on(before, address) { return before }
  :difference(target, axis, operand) =
    instruction.action else return alone.after_step(before, instruction)
  after_reply(before, @reply(index, axis, operand), target, axis, instruction.line)
}

// What the pixel at `index` is told, when it asks for its neighbor's value.
pub spec fn Group.reply(self, index: Int, axis: Axis, operand: Operand) -> Reply {
  require 0 <= index < @pixels.size

  (own, x, y) = (@pixels[index], @area.x_of(index), @area.y_of(index))
  match axis {
    :across => reply_from(@pixel_at(area.partner(x), y), own, operand, x < area.partner(x))
    :down => reply_from(@pixel_at(x, area.partner(y)), own, operand, y < area.partner(y))
  }
}

// `is_first` says whether the pixel that asks is to the left of its neighbor, or above it.
spec fn reply_from(neighbor: Pixel?, asker: Pixel, operand: Operand, is_first: Bool) -> Reply {
  other = neighbor else return :refused(:in_another_block)
  if other.state is :finished(_) { return :refused(:has_returned) }
  if other.state is :stopped(fault) { return :refused(:stopped_at(fault.line)) }
  if other.at != asker.at { return :refused(:on_another_path) }
  (own, theirs) = (alone.value(asker, operand), alone.value(other, operand))
  if is_first { :values(own, theirs) } else { :values(theirs, own) }
}

pub spec fn after_reply(
  before: Pixel,
  reply: Reply,
  target: Register,
  axis: Axis,
  line: Int,
) -> Pixel {
  after = match reply {
    :values(first, second) if (second - first).is_finite() =>
      alone.advanced(alone.stored(before, target, second - first))
    :values(first, second) => alone.stopped(before, line, :no_answer(:subtract, second, first))
    :refused(absence) => alone.stopped(before, line, :no_neighbor(axis, absence))
  }

  alone.counted(after, line)
}
