// Proves that a pixel stays within the code, so that no register, helper or address that it uses is
// missing.
import ../area { Area }
import ../layout
import ../pixel { Pixel }
import ../program { Address, Program }
import ../settings { Settings }
import ./tiling
import ./together { Group }

pub spec fn holds_group(code: Program, group: Group) -> Bool {
  group.is_full() and every member in group.pixels { holds(code, member) }
}

// A helper's return address is 0 until it's first called.
pub spec fn holds(code: Program, member: Pixel) -> Bool {
  opaque

  member.registers.size == code.register_count
    and member.return_to.size == code.outline.exits.size
    and (member.steps_left >= 1 or member.state is not :running)
    and can_run(code, member, member.at)
    and every address in member.return_to { address == 0 or can_run(code, member, address) }
}

// There's an instruction at this address, and if it's in a helper, the pixel has somewhere after
// that helper to go back to.
spec fn can_run(code: Program, member: Pixel, address: Address) -> Bool {
  match code.outline.owners.get(address) else :nobody {
    :nobody => false
    :texture => true
    :helper(helper) => member.return_to.get(helper) is some(back)
      and code.outline.exits.get(helper) is some(exit)
      and back > exit
  }
}

pub proof fn holds_at_start(code: Program, settings: Settings, within: Area) {
  claim holds_group(code, tiling.at_start(code, settings, within))
}

// Each pixel can take its instruction, so the group's next step is safe, and leaves it in bounds.
pub proof fn can_step(code: Program, group: Group, address: Address) {
  require holds_group(code, group)

  claim every member in group.pixels {
    code.instructions.get(member.at) is some(instruction)
      and layout.is_line(instruction.line)
      and member.can_take(instruction.action)
      and member.registers.size == code.register_count
      and code.outline.reaches(member.at)
  }

  claim holds_group(code, group.after(code, address))

  holds_after_step(code, group, address)
}

proof fn holds_after_step(code: Program, group: Group, address: Address) {
  require holds_group(code, group)

  claim holds_group(code, group.after(code, address))

  instruction = code.instructions.get(address) else return
  prove every index in 0..group.pixels.size {
    holds(code, group.moved(index, instruction, address))
  }
}

pub proof fn holds_at_time(code: Program, group: Group, time: Int) {
  require holds_group(code, group)

  claim holds_group(code, group.at_time(code, time))
  decreases time

  if time <= 0 { return }
  holds_at_time(code, group, time - 1)
  before = group.at_time(code, time - 1)
  step = before.next_step(code) else return
  holds_after_step(code, before, step.address)
}

// Only a call or a plain jump takes a pixel backward.
pub proof fn moves_forward(code: Program, group: Group, index: Int) {
  require group.pixels.get(index) is some(member)
    and holds(code, member)
    and member.state is :running

  spec address = group.pixels[index].at
  claim if code.instructions.get(address) is some(instruction) {
    spec moved = group.moved(index, instruction, address)
    instruction.action is :call(_, _)
      or (instruction.action is :jump(top) and top <= address)
      or moved.state is not :running
      or moved.at > address
  }
}
