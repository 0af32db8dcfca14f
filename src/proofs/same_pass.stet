// Proves that the pixels of a step are exactly those at the same place in their own runs: the same
// instruction, in the same pass of each loop and the same calls. So a difference never comes from
// another pass or call, and a neighbor that comes to the same place is there to answer.
import ../area { Area }
import ../program { Address, Program }
import ../settings { Settings }
import ./in_bounds
import ./one_path { path }
import ./tiling
import ./together { Group, Step }

// `one` and `other` are pixels of a block, and each time is a step at which that pixel is on.
pub proof fn same_step_is_same_place(
  code: Program,
  settings: Settings,
  block: Area,
  one: Int,
  one_time: Int,
  other: Int,
  other_time: Int,
) {
  spec group = tiling.at_start(code, settings, block)
  spec steps = group.steps(code)

  require steps.get(one_time) is some(step) and step.has(one)
  require steps.get(other_time) is some(step) and step.has(other)

  spec address = steps[one_time].address
  spec one_path = path(steps[..one_time], one)
  spec other_path = path(steps[..other_time], other)
  claim (one_time == other_time)
    == (steps[other_time].address == address and every later in address..code.instructions.size {
      turns(code, one_path, later) == turns(code, other_path, later)
    })

  if steps[other_time].address != address { return }
  prove every later in address..code.instructions.size {
    turns(code, one_path, later) == visits(stream(steps[..one_time]), later)
      and turns(code, other_path, later) == visits(stream(steps[..other_time]), later)
  } by {
    turns_are_visits(code, group, one, one_time, later)
    turns_are_visits(code, group, other, other_time, later)
  }

  if one_time == other_time { return }
  (first, second) = (min(one_time, other_time), max(one_time, other_time))
  between = stream(steps[first..second])
  furthest = highest(between)
  prove stream(steps[..second]) == stream(steps[..first]) + between
  visits_add_up(stream(steps[..first]), between, furthest)
  prove between.count(each => each == furthest) >= 1

  // The block went backward from there, so the later pixel has made a turn that the other hadn't.
  prove turns(code, one_path, furthest) != turns(code, other_path, furthest)
}

// For a loop's last instruction, this is the passes that a pixel has finished since it last left
// the loop. For a call, it's the times that the pixel has made the call and not yet got past it.
pub spec fn turns(code: Program, ran: [Address], address: Int) -> Int {
  instruction = code.instructions.get(address) else return 0
  match instruction.action {
    :jump(top) if top <= address => passes(code, ran, top, address)
    :call(_, _) => visits(ran, address)
    else => 0
  }
}

// Any jump back to the top would end a pass, wherever in the loop it was.
spec fn passes(code: Program, ran: [Address], top: Address, end: Int) -> Int {
  last = ran.last() else return 0
  if last > end { return 0 }
  goes_again = last >= top and code.instructions.get(last)?.action == :jump(top)
  passes(code, ran[..ran.size - 1], top, end) + Int(goes_again)
}

// How often this address comes up after the last one that's beyond it.
spec fn visits(ran: [Address], address: Int) -> Int {
  claim result >= 0

  last = ran.last() else return 0
  if last > address { 0 } else { visits(ran[..ran.size - 1], address) + Int(last == address) }
}

spec fn highest(ran: [Address]) -> Int {
  claim every address in ran { address <= result }
  claim ran.is_empty() or any address in ran { address == result }

  last = ran.last() else return 0
  max(highest(ran[..ran.size - 1]), last)
}

spec fn stream(steps: [Step]) -> [Address] { steps.map(step => step.address) }

spec fn goes_backward(code: Program, address: Int) -> Bool {
  instruction = code.instructions.get(address) else return false
  instruction.action is :call(_, _) or (instruction.action is :jump(top) and top <= address)
}

proof fn turns_are_visits(code: Program, group: Group, index: Int, time: Int, later: Int) {
  spec steps = group.steps(code)

  require in_bounds.holds_group(code, group)
  require steps.get(time) is some(step) and step.has(index) and later >= step.address

  claim turns(code, path(steps[..time], index), later) == visits(stream(steps[..time]), later)

  together.step_at(code, group, time)
  follows_stream(code, group, index, time, later)
  if code.instructions.get(later)?.action is some(:jump(top)) and top <= later {
    passes_are_visits(code, path(steps[..time], index), top, later)
  }
}

// This holds because a loop has only one jump back to its top.
proof fn passes_are_visits(code: Program, ran: [Address], top: Address, end: Int) {
  require code.instructions.get(end)?.action == :jump(top), top <= end

  claim passes(code, ran, top, end) == visits(ran, end)

  if not ran.is_empty() { passes_are_visits(code, ran[..ran.size - 1], top, end) }
}

// While a pixel waits, its group runs only earlier instructions, which change no later one's
// visits.
proof fn follows_stream(code: Program, group: Group, index: Int, time: Int, later: Int) {
  spec steps = group.steps(code)

  require in_bounds.holds_group(code, group), 0 <= time <= steps.size
  require group.at_time(code, time).pixels.get(index) is some(member)
    and member.state is :running
    and later >= member.at

  claim visits(path(steps[..time], index), later) == visits(stream(steps[..time]), later)
  claim goes_backward(code, later) or visits(stream(steps[..time]), later) == 0

  decreases time

  if time == 0 { return }
  (before, step) = (group.at_time(code, time - 1), steps[time - 1])
  together.step_at(code, group, time - 1)
  in_bounds.holds_at_time(code, group, time - 1)
  prove stream(steps[..time]) == stream(steps[..time - 1]) + [step.address]
  prove path(steps[..time], index)
    == path(steps[..time - 1], index) + if step.has(index) { [step.address] } else { [] }

  if later >= before.pixels[index].at { follows_stream(code, group, index, time - 1, later) }
  if step.has(index) and later == step.address { in_bounds.moves_forward(code, before, index) }
}

proof fn visits_add_up(ran: [Address], more: [Address], address: Int) {
  require every each in more { each <= address }

  claim visits(ran + more, address) == visits(ran, address) + more.count(each => each == address)

  if not more.is_empty() { visits_add_up(ran, more[..more.size - 1], address) }
}
