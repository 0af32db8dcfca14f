// Runs a block of pixels in lockstep: one instruction at a time, under a mask.
//
// Each step runs the earliest instruction that any pixel needs, and the pixels that need a later
// one are switched off until the stream reaches them. So there's no stack of masks. Pixels that
// part at a branch meet again at its end, provided that the code is laid out in the order of the
// source, and that each loop jumps back only from its last instruction. A helper comes
// before its callers, so a call ends before any pixel that skipped it moves on.
import ./alone
import ./pixel { Pixel }
import ./program { Address, Program }
import ./tally { Tally }

pub data Block { pixels: List<Pixel> }

// Runs until every pixel has finished or stopped, and returns how many steps that took.
pub fn Block.run(edit self, code: Program, edit work: Tally) -> Int {
  claim @pixels.size == old @pixels.size
  claim every member in @pixels { member.state is not :running }
  claim every index, start in old @pixels { identical(@pixels[index], alone.at_end(code, start)) }

  var steps = 0
  while @next_address() is some(address) {
    invariant @pixels.size == old @pixels.size
    invariant every index, start in old @pixels {
      identical(alone.at_end(code, @pixels[index]), alone.at_end(code, start))
    }

    working = @step(code, address)
    work.record(code.instructions[address].line, working, idle: @pixels.size - working)
    steps += 1
  }

  steps
}

fn Block.next_address(self) -> Address? {
  claim (result is none) == every member in @pixels { member.state is not :running }

  var earliest: Address? = none
  for member in @pixels {
    if member.state is :running { earliest = min(member.at, earliest else member.at) }
  }

  earliest
}

// This is the mask, for the instruction at `address`.
fn is_on(member: Pixel, address: Address) -> Bool {
  member.state is :running and member.at == address
}

// Returns how many pixels were switched on.
fn Block.step(edit self, code: Program, address: Address) -> Size {
  claim result == (old @pixels).count(member => is_on(member, address))

  // A pixel that has ended, or is waiting for another instruction, is left exactly as it was.
  claim @pixels.size == old @pixels.size
  claim every index, before in old @pixels {
    if before.state is not :running or before.at != address { identical(@pixels[index], before) }
  }

  // No pixel's future changes.
  claim every index, before in old @pixels {
    identical(alone.at_end(code, @pixels[index]), alone.at_end(code, before))
  }

  instruction = code.instructions[address]
  var working = 0
  for edit member in @pixels {
    if not is_on(member, address) { continue }
    member.step(instruction)
    working += 1
  }

  working
}
