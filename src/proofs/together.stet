// What it means to run a group of pixels in lockstep. Only claims use this.
import ../area { Area }
import ../pixel { Pixel, Reply }
import ../program { Address, Axis, Instruction, Operand, Program, Register }
import ../tally { Entry }
import ./alone

// The pixels fill the area, row by row.
pub spec data Group { area: Area, pixels: [Pixel] }

pub spec fn Group.is_full(self) -> Bool { @pixels.size == @area.width * @area.height }

// The pixel in this column and row of the picture, or none if it isn't in the group.
pub spec fn Group.pixel_at(self, x: Int, y: Int) -> Pixel? { @pixels.get(try @area.index_at(x, y)) }

pub spec fn is_on(member: Pixel, address: Address) -> Bool {
  member.state is :running and member.at == address
}

// One instruction that a group ran. `mask` says which of its pixels were switched on.
pub spec data Step { address: Address, line: Int, mask: [Bool] }

pub spec fn Step.has(self, index: Int) -> Bool { @mask.get(index) == true }

// At each step, each pixel counts once, as working or as idle.
pub spec fn entries(steps: [Step]) -> [Entry] {
  steps.map(step => {
    Entry { line: step.line, working: step.mask.count_of(true), idle: step.mask.count_of(false) }
  })
}

// The group once all of its pixels have finished or stopped.
pub spec fn Group.at_end(self, code: Program) -> Group {
  claim result.area == @area and result.pixels.size == @pixels.size
  decreases @fuel()

  step = @next_step(code) else return self
  @after(code, step.address).at_end(code)
}

// The steps that take it there.
pub spec fn Group.steps(self, code: Program) -> [Step] {
  claim every step in result {
    step.mask.size == @pixels.size and step.address < code.instructions.size
  }

  decreases @fuel()

  step = @next_step(code) else return []
  [step] + @after(code, step.address).steps(code)
}

// The group once it has taken this many of them.
pub spec fn Group.at_time(self, code: Program, time: Int) -> Group {
  claim result.area == @area and result.pixels.size == @pixels.size
  decreases time

  if time <= 0 { return self }
  before = @at_time(code, time - 1)
  step = before.next_step(code) else return before
  before.after(code, step.address)
}

// A group runs the earliest instruction that any of its pixels needs. A real pixel never needs one
// that doesn't exist.
pub spec fn Group.next_step(self, code: Program) -> Step? {
  opaque

  claim (result is not none)
    == (earliest(@pixels) is some(address) and address < code.instructions.size)
  claim if result is some(step) {
    earliest(@pixels) == step.address
      and code.instructions.get(step.address)?.line == step.line
      and step.mask == @pixels.map(member => is_on(member, step.address))
  }

  claim if result is some(step) { @after(code, step.address).fuel() < @fuel() }

  address = try earliest(@pixels)
  instruction = try code.instructions.get(address)
  Step { address, line: instruction.line, mask: @pixels.map(member => is_on(member, address)) }
}

pub spec fn earliest(pixels: [Pixel]) -> Address? {
  claim (result is none) == every member in pixels { member.state is not :running }
  claim if result is some(address) {
    any member in pixels { is_on(member, address) } and every member in pixels {
      if member.state is :running { address <= member.at }
    }
  }

  last = try pixels.last()
  others = earliest(pixels[..pixels.size - 1])
  if last.state is :running { min(last.at, others else last.at) } else { others }
}

// Each step uses some of this up, so every run ends.
pub spec fn Group.fuel(self) -> Int {
  opaque

  claim result >= 0

  @pixels.sum(member => if member.state is :running { member.steps_left + 1 } else { 0 })
}

// The group once it has run the instruction at `address`.
pub spec fn Group.after(self, code: Program, address: Address) -> Group {
  opaque

  claim result.area == @area and result.pixels.size == @pixels.size
  claim if code.instructions.get(address) is some(instruction) {
    every index, member in result.pixels { identical(member, @moved(index, instruction, address)) }
  }

  instruction = code.instructions.get(address) else return self
  pixels = range_list(0, @pixels.size).map(index => @moved(index, instruction, address))
  Group { area: @area, pixels }
}

// The pixel at `index`, once the group has run the instruction at `address`.
pub spec fn Group.moved(self, index: Int, instruction: Instruction, address: Address) -> Pixel {
  require 0 <= index < @pixels.size

  claim if is_on(@pixels[index], address) {
    result.steps_left == max(@pixels[index].steps_left - 1, 0)
      and (result.steps_left > 0 or result.state is not :running)
  } else {
    identical(result, @pixels[index])
  }

  before = @pixels[index]
  if not is_on(before, address) { return before }
  :difference(target, axis, operand) =
    instruction.action else return alone.after_step(before, instruction)
  after_reply(before, @reply(index, axis, operand), target, axis, instruction.line)
}

// What the pixel at `index` is told, when it asks for its neighbor's value.
pub spec fn Group.reply(self, index: Int, axis: Axis, operand: Operand) -> Reply {
  require 0 <= index < @pixels.size

  (own, x, y) = (@pixels[index], @area.x_of(index), @area.y_of(index))
  match axis {
    :across => reply_from(@pixel_at(area.partner(x), y), own, operand, x < area.partner(x))
    :down => reply_from(@pixel_at(x, area.partner(y)), own, operand, y < area.partner(y))
  }
}

// `is_first` says whether the pixel that asks is to the left of its neighbor, or above it.
spec fn reply_from(neighbor: Pixel?, asker: Pixel, operand: Operand, is_first: Bool) -> Reply {
  other = neighbor else return :refused(:in_another_block)
  if other.state is :finished(_) { return :refused(:has_returned) }
  if other.state is :stopped(fault) { return :refused(:stopped_at(fault.line)) }
  if other.at != asker.at { return :refused(:on_another_path) }
  (own, theirs) = (alone.value(asker, operand), alone.value(other, operand))
  if is_first { :values(own, theirs) } else { :values(theirs, own) }
}

pub spec fn after_reply(
  before: Pixel,
  reply: Reply,
  target: Register,
  axis: Axis,
  line: Int,
) -> Pixel {
  after = match reply {
    :values(first, second) if (second - first).is_finite() =>
      alone.advanced(alone.stored(before, target, second - first))
    :values(first, second) => alone.stopped(before, line, :no_answer(:subtract, second, first))
    :refused(absence) => alone.stopped(before, line, :no_neighbor(axis, absence))
  }

  alone.counted(after, line)
}

// A pixel's limit goes down at just the steps that it's switched on for.
pub proof fn counts_own_steps(code: Program, group: Group, index: Int) {
  require group.pixels.get(index) is some(member)
    and (member.steps_left >= 1 or member.state is not :running)

  claim group.steps(code).count(step => step.has(index))
    == group.pixels[index].steps_left - group.at_end(code).pixels[index].steps_left
  decreases group.fuel()

  step = group.next_step(code) else return
  counts_own_steps(code, group.after(code, step.address), index)
}

// What becomes of a run's end and of its steps, when the first of them is taken.
pub proof fn takes_step(code: Program, group: Group, address: Address) {
  require earliest(group.pixels) == address, address < code.instructions.size

  spec next = group.after(code, address)
  spec working = group.pixels.count(member => is_on(member, address))
  spec line = code.instructions[address].line
  claim next.fuel() < group.fuel()
  claim identical(group.at_end(code), next.at_end(code))
  claim group.steps(code).size == 1 + next.steps(code).size
  claim entries(group.steps(code))
    == [Entry { line, working, idle: group.pixels.size - working }] + entries(next.steps(code))

  step = group.next_step(code) else return
  prove step.mask.count_of(true) == working
  prove step.mask.count_of(false) == group.pixels.size - working
}

pub proof fn step_at(code: Program, group: Group, time: Int) {
  require 0 <= time < group.steps(code).size

  claim group.at_time(code, time).next_step(code) == group.steps(code)[time]
  claim group.at_time(code, time).steps(code) == group.steps(code)[time..]
  decreases time

  if time > 0 { step_at(code, group, time - 1) }
}
