// Proves that the pixels of a step in a helper all got there through the same calls.
import ../area { Area }
import ../program { Address, HelperId, Program }
import ../settings { Settings }
import ./in_bounds
import ./tiling
import ./together { Group, is_on }

pub proof fn same_step_is_same_call(code: Program, settings: Settings, block: Area, time: Int) {
  spec group = tiling.at_start(code, settings, block)

  require 0 <= time < group.steps(code).size

  spec address = group.steps(code)[time].address
  spec pixels = group.at_time(code, time).pixels
  claim every one in pixels {
    every other in pixels {
      if is_on(one, address) and is_on(other, address) {
        way_back(code, one.return_to, address) == way_back(code, other.return_to, address)
      }
    }
  }

  // What follows rests on the block starting with every pixel in bounds.
  in_bounds.holds_at_start(code, settings, block)
  prove every index, member in pixels {
    if is_on(member, address) {
      way_back(code, member.return_to, address)
        == way_back(code, latest(code, group, time), address)
    }
  } by {
    follows_latest(code, group, index, time)
  }
}

// The addresses that a pixel will go back to from here, as one helper after another returns.
pub spec fn way_back(code: Program, return_to: [Int], address: Int) -> [Int] {
  decreases code.instructions.size - address

  some(:helper(helper)) = code.outline.owners.get(address) else return []
  back = return_to.get(helper) else return []
  if back <= address { [] } else { [back] + way_back(code, return_to, back) }
}

// For each helper, the address after the latest call of it that any pixel of the group has made.
spec fn latest(code: Program, group: Group, time: Int) -> [Int] {
  claim result.size == code.outline.exits.size
  decreases time

  if time <= 0 { return code.outline.exits.map(_ => 0) }
  earlier = latest(code, group, time - 1)
  step = group.steps(code).get(time - 1) else return earlier
  if code.instructions[step.address].action is :call(helper, _) and helper < earlier.size {
    earlier.with_item_at(helper, step.address + 1)
  } else {
    earlier
  }
}

// No helper is called again while a pixel is in it, since that pixel's instruction is earlier.
proof fn follows_latest(code: Program, group: Group, index: Int, time: Int) {
  require in_bounds.holds_group(code, group), 0 <= time <= group.steps(code).size
  require every member in group.pixels { member.at == code.entry }
  require group.at_time(code, time).pixels.get(index) is some(member) and member.state is :running

  spec now = group.at_time(code, time).pixels[index]
  claim way_back(code, now.return_to, now.at) == way_back(code, latest(code, group, time), now.at)

  decreases time

  if time == 0 { return }
  (before, step) = (group.at_time(code, time - 1), group.steps(code)[time - 1])
  together.step_at(code, group, time - 1)
  in_bounds.holds_at_time(code, group, time - 1)
  follows_latest(code, group, index, time - 1)
  keeps_way_back(code, before, index, step.address, latest(code, group, time - 1))
}

proof fn keeps_way_back(code: Program, group: Group, index: Int, address: Address, table: [Int]) {
  require in_bounds.holds_group(code, group), together.earliest(group.pixels) == address
  require address < code.instructions.size, table.size == code.outline.exits.size
  require group.pixels.get(index) is some(member)
    and member.state is :running
    and way_back(code, member.return_to, member.at) == way_back(code, table, member.at)

  spec instruction = code.instructions[address]
  spec now = group.moved(index, instruction, address)
  spec next_table = if instruction.action is :call(helper, _) and helper < table.size {
    table.with_item_at(helper, address + 1)
  } else {
    table
  }

  claim now.state is not :running
    or way_back(code, now.return_to, now.at) == way_back(code, next_table, now.at)

  member = group.pixels[index]
  leader = group.pixels.first_where(each => is_on(each, address)) else return
  prove in_bounds.holds(code, leader) and in_bounds.holds(code, member)
  if instruction.action is :call(helper, _) {
    prove code.outline.exits.get(helper) is some(exit) and exit < address
    ignores_earlier_helper(code, table, helper, address + 1, member.at)
    ignores_earlier_helper(code, table, helper, address + 1, address + 1)
    ignores_earlier_helper(code, member.return_to, helper, address + 1, address + 1)
  }
}

proof fn ignores_earlier_helper(
  code: Program,
  table: [Int],
  helper: HelperId,
  back: Int,
  address: Int,
) {
  require helper < table.size, code.outline.exits.get(helper) is some(exit) and exit < address

  claim way_back(code, table.with_item_at(helper, back), address) == way_back(code, table, address)
  decreases code.instructions.size - address

  some(:helper(owner)) = code.outline.owners.get(address) else return
  if table.get(owner) is some(next) and next > address {
    ignores_earlier_helper(code, table, helper, back, next)
  }
}
