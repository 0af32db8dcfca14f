// Runs a block of pixels in lockstep: one instruction at a time, under a mask.
//
// Each step runs the earliest instruction that any pixel needs, and the pixels that need a later
// one are switched off until the stream reaches them. So there's no stack of masks. Pixels that
// part at a branch meet again at its end, provided that the code is laid out in the order of the
// source, and that each loop jumps back only from its last instruction. A helper comes before its
// callers, so a call ends before any pixel that skipped it moves on. layout.stet checks that the
// code is like that, and proofs/same_pass.stet and proofs/same_call.stet prove what follows.
import ./area { Area }
import ./layout
import ./pixel { Pixel, Reply }
import ./program { Address, Axis, Operand, Program }
import ./proofs/alone
import ./proofs/in_bounds
import ./proofs/together { Group }
import ./tally { Tally }

pub data Block { area: Area, pixels: List<Pixel> }

pub spec fn Block.group(self) -> Group { Group { area: @area, pixels: @pixels } }

// Runs until every pixel has finished or stopped, and returns how many steps that took.
pub fn Block.run(edit self, code: Program, edit work: Tally) -> Int {
  proved require in_bounds.holds_group(code, @group())

  claim never panics except [tally.count_is_full]
  claim @pixels.size == old @pixels.size
  claim every member in @pixels { member.state is not :running }
  claim if not code.compares_neighbors() {
    every index, start in old @pixels { identical(@pixels[index], alone.at_end(code, start)) }
  }

  claim identical(@group(), (old self).group().at_end(code))
  claim result == (old self).group().steps(code).size
  claim work.entries == old work.entries + together.entries((old self).group().steps(code))
  claim terminates

  var steps = 0
  while @next_address() is some(address) {
    invariant identical(@group().at_end(code), (old self).group().at_end(code))
    invariant steps + @group().steps(code).size == (old self).group().steps(code).size
    invariant work.entries + together.entries(@group().steps(code))
      == old work.entries + together.entries((old self).group().steps(code))
    invariant in_bounds.holds_group(code, @group())
    decreases @group().fuel()
    invariant if not code.compares_neighbors() {
      every index, start in old @pixels {
        identical(alone.at_end(code, @pixels[index]), alone.at_end(code, start))
      }
    }

    spec before = @group()
    proof in_bounds.can_step(code, before, address)
    working = @step(code, address)
    work.record(code.instructions[address].line, working, idle: @pixels.size - working)
    proof together.takes_step(code, before, address)
    steps = tally.add(steps, 1)
  }

  steps
}

// Runs until the pixel at `index` has taken one step.
pub fn Block.advance(edit self, code: Program, index: Size) {
  proved require in_bounds.holds_group(code, @group())

  claim in_bounds.holds_group(code, @group())

  while @next_address() is some(address) {
    proof in_bounds.can_step(code, @group(), address)
    is_its_turn = is_on(@pixels[index], address)
    _ = @step(code, address)
    if is_its_turn { return }
  }
}

fn Block.next_address(self) -> Address? {
  claim result == together.earliest(@pixels)
  claim (result is none) == every member in @pixels { member.state is not :running }

  // Some pixel needs this instruction, and none is left behind at an earlier one.
  claim if result is some(address) {
    any member in @pixels { member.state is :running and member.at == address }
      and every member in @pixels {
        if member.state is :running { address <= member.at }
      }
  }

  var earliest: Address? = none
  for member in @pixels {
    if member.state is :running { earliest = min(member.at, earliest else member.at) }
  }

  earliest
}

// This is the mask, for the instruction at `address`.
fn is_on(member: Pixel, address: Address) -> Bool {
  member.state is :running and member.at == address
}

// Returns how many pixels were switched on. With two callers, this has to ask to be inlined, and so
// do `reply` and `Pixel.step`, or drawing gets slower.
inline fn Block.step(edit self, code: Program, address: Address) -> Size {
  proved require @group().is_full() and address < code.instructions.size
  proved require code.outline.reaches(address)
  proved require every member in @pixels {
    layout.has_registers(code.instructions[address].action, member.registers.size)
      and if member.at == address { member.can_take(code.instructions[address].action) }
  }

  claim never panics
  claim result == (old @pixels).count(member => is_on(member, address))

  // A pixel that has ended, or is waiting for another instruction, is left exactly as it was.
  claim @pixels.size == old @pixels.size
  claim every index, before in old @pixels {
    if before.state is not :running or before.at != address { identical(@pixels[index], before) }
  }

  // Unless pixels compare values, each is still headed for the end that it would reach alone.
  claim if not code.compares_neighbors() {
    every index, before in old @pixels {
      identical(alone.at_end(code, @pixels[index]), alone.at_end(code, before))
    }
  }

  // This says all that the step does. In particular, a pixel that asks for a difference gets one
  // only if its neighbor is switched on too.
  claim identical(@group(), (old self).group().after(code, address))

  instruction = code.instructions[address]
  working = @pixels.count(member => is_on(member, address))
  if instruction.action is :difference(target, axis, operand) {
    // Every reply is made before any pixel moves, since moving switches a pixel off.
    replies = List.filled_by(@pixels.size, index => @reply(index, axis, operand, address))
    for index, edit member in @pixels {
      if is_on(member, address) {
        member.take_reply(replies[index], target, axis, instruction.line)
      }
    }
  } else {
    for edit member in @pixels {
      if is_on(member, address) { member.step(instruction) }
    }
  }

  prove every index, member in @pixels {
    identical(member, (old self).group().moved(index, instruction, address))
  }

  working
}

// This is the only place where one pixel's registers are read for another.
inline fn Block.reply(self, index: Size, axis: Axis, operand: Operand, address: Address) -> Reply {
  claim if index < @pixels.size and @pixels[index].at == address {
    identical(result, @group().reply(index, axis, operand))
  }

  other = @area.neighbor(index, axis) else return :refused(:in_another_block)
  neighbor = @pixels[other]
  match neighbor.state {
    :finished(_) => :refused(:has_returned)
    :stopped(fault) => :refused(:stopped_at(fault.line))
    :running if neighbor.at != address => :refused(:on_another_path)
    :running => {
      (own, theirs) = (@pixels[index].read(operand), neighbor.read(operand))
      if @area.comes_first(index, axis) { :values(own, theirs) } else { :values(theirs, own) }
    }
  }
}
