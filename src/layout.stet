// What the compiler's output has to look like, for a block to run it. Every Program has passed
// these checks, so the proofs about running one can rely on them without knowing the compiler.
import ./program { Action, Address, HelperId, Instruction, Operand }

// The function that runs an instruction. Code that no pixel can reach has none, and isn't checked.
pub type Owner = nobody | texture | helper(HelperId)

// `owners` has an item for each instruction, and `exits` has each helper's `go_back`.
pub data Outline { owners: List<Owner>, exits: List<Address> }

// Follows the code from its entry. Nothing trusts this, since `is_sound` checks what it finds.
pub fn outline(instructions: [Instruction], entry: Address) -> Outline {
  var owners = List.filled(instructions.size, Owner.nobody)
  var pending: List<(Int, Owner)> = [(entry, :texture)]
  while pending.pop() is some((address, owner)) {
    if owners.get(address) is not some(:nobody) { continue }
    owners[address] = owner
    action = instructions[address].action
    if goes_on(action) { pending.push((address + 1, owner)) }
    if jump_of(action) is some(to) { pending.push((to, owner)) }
    if action is :call(helper, start) { pending.push((start, :helper(helper))) }
  }

  var exits = List<Address>()
  for address, instruction in instructions {
    if instruction.action is :go_back(_) { exits.push(address) }
  }

  Outline { owners, exits }
}

// Whether the next instruction can follow this one, in the same call.
fn goes_on(action: Action) -> Bool {
  match action {
    :compute(_, _, _, _, _) | :difference(_, _, _) | :jump_unless(_, _) | :call(_, _) => true
    :jump(_) | :go_back(_) | :finish(_, _, _) => false
  }
}

// The jump out of a `while true` is never taken, and may point past the end of the code.
fn jump_of(action: Action) -> Address? {
  match action {
    :jump_unless(:constant(number), _) if number != 0.0 => none
    :jump(to) | :jump_unless(_, to) => to
    else => none
  }
}

pub fn is_sound(
  instructions: [Instruction],
  entry: Address,
  register_count: Size,
  outline: Outline,
) -> Bool {
  outline.owners.size == instructions.size
    and outline.owns(:texture, entry)
    and max(program.u_register, program.v_register) < register_count <= Size.max_items()
    and every address, instruction in instructions {
      outline.owns(:nobody, address)
        or (is_line(instruction.line)
          and has_registers(instruction.action, register_count)
          and outline.allows(instruction.action, address))
    }
}

pub fn is_line(line: Int) -> Bool { 1 <= line < Size.max_items() }

pub fn Outline.reaches(self, address: Address) -> Bool { not @owns(:nobody, address) }

fn Outline.owns(self, owner: Owner, address: Int) -> Bool { @owners.get(address) == owner }

pub fn has_registers(action: Action, count: Size) -> Bool {
  match action {
    :compute(target, _, a, b, c) =>
      target < count and exists(a, count) and exists(b, count) and exists(c, count)
    :difference(target, _, operand) => target < count and exists(operand, count)
    :jump_unless(condition, _) => exists(condition, count)
    :finish(red, green, blue) => exists(red, count) and exists(green, count) and exists(blue, count)
    :jump(_) | :call(_, _) | :go_back(_) => true
  }
}

fn exists(operand: Operand, register_count: Size) -> Bool {
  match operand {
    :register(register) => register < register_count
    :constant(_) => true
  }
}

// A function is entered only by a call and left only by its end, and lies wholly before each call
// of it. Only a loop's plain jump goes backward within a function.
fn Outline.allows(self, action: Action, address: Address) -> Bool {
  owner = @owners.get(address) else return false
  if owner is :helper(helper) and not @ends_after(helper, address) { return false }
  if goes_on(action) and not @owns(owner, address + 1) { return false }
  if jump_of(action) is some(to) and not @owns(owner, to) { return false }
  match action {
    :jump_unless(_, to) => to > address
    :call(helper, start) =>
      @owns(:helper(helper), start) and @exits.get(helper) is some(exit) and exit < address
    :go_back(helper) => owner == :helper(helper) and @exits.get(helper) == address
    :finish(_, _, _) => owner is :texture
    :compute(_, _, _, _, _) | :difference(_, _, _) | :jump(_) => true
  }
}

fn Outline.ends_after(self, helper: HelperId, address: Address) -> Bool {
  @exits.get(helper) is some(exit) and address <= exit
}

// A loop runs from its top to the one jump that goes back there, and nothing outside jumps into its
// middle. So a pixel that's done with a pass waits at that jump for the others, and one that has
// left the loop waits beyond it.
pub spec fn has_plain_loops(instructions: [Instruction]) -> Bool {
  every end, last in instructions {
    if last.action is :jump(top) and top <= end {
      every from, other in instructions {
        (if other.action == :jump(top) and top <= from { from == end })
          and if jump_of(other.action) is some(to) and top < to <= end { top <= from <= end }
      }
    }
  }
}

// Tests `has_plain_loops` without comparing every pair of jumps.
pub fn check_loops(instructions: [Instruction]) -> Bool {
  claim if result { has_plain_loops(instructions) }

  sources = jump_sources(instructions)
  for end, last in instructions {
    :jump(top) = last.action else continue
    if top > end { continue }
    if sources[top].last != end { return false }
    if sources[top + 1..end + 1].any(span => span.first < top or span.last > end) { return false }
  }

  true
}

data Span { first: Address, last: Address }

// For each instruction, the span that holds it and all the jumps to it.
fn jump_sources(instructions: [Instruction]) -> List<Span> {
  claim result.size == instructions.size
  claim every from, instruction in instructions {
    if jump_of(instruction.action) is some(to) and to < result.size {
      result[to].first <= from <= result[to].last
    }
  }

  var sources = List.filled_by(instructions.size, address => Span { first: address, last: address })
  for from, instruction in instructions {
    if jump_of(instruction.action) is some(to) and to < sources.size {
      sources[to] = Span { first: min(sources[to].first, from), last: max(sources[to].last, from) }
    }
  }

  sources
}
