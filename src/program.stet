// A compiled texture: one stream of instructions, which all the pixels of a block share.
import ./arithmetic { Operation }
import ./layout { Outline }

// Every value that a pixel holds is finite, so a failed sum can't pass for a color.
pub type Number = F64 where it.is_finite()

pub type Address = Size
pub type Register = Size
pub type HelperId = Size  // Any function but `texture` is a helper.
pub type Operand = register(Register) | constant(Number)

// The direction of a neighbor, and the function that compares with it.
pub table Axis | function: Str {
  across       | "dx"
  down         | "dy"
}

pub type Action =
  | compute(target: Register, operation: Operation, a: Operand, b: Operand, c: Operand)
  | difference(target: Register, axis: Axis, operand: Operand)
  | jump(to: Address)
  | jump_unless(condition: Operand, to: Address)
  | call(helper: HelperId, entry: Address)
  | go_back(helper: HelperId)
  | finish(red: Operand, green: Operand, blue: Operand)

// `line` is the line of the source that the instruction came from, counted from 1.
pub data Instruction { action: Action, line: Int }

pub type Program {
  pub readonly instructions: List<Instruction>,
  pub readonly entry: Address,
  pub readonly register_count: Size,
  pub readonly outline: Outline,
}
  claim layout.is_sound(@instructions, @entry, @register_count, @outline)
  claim layout.has_plain_loops(@instructions)

// Returns none if the instructions aren't laid out as a block needs.
pub fn Program.of(
  take instructions: List<Instruction>,
  entry: Address,
  register_count: Size,
) -> Program? {
  outline = layout.outline(instructions, entry)
  if not layout.is_sound(instructions, entry, register_count, outline) { return none }
  if not layout.check_loops(instructions) { return none }
  Program { instructions, entry, register_count, outline }
}

// A comparison doesn't count if no pixel can reach it, as in a helper that's never called.
pub fn Program.compares_neighbors(self) -> Bool {
  // The claims about running alone leave out these programs, so this mustn't be true of any other.
  claim result == any address, instruction in @instructions {
    instruction.action is :difference(_, _, _) and @outline.reaches(address)
  }

  for address, instruction in @instructions {
    if instruction.action is :difference(_, _, _) and @outline.reaches(address) { return true }
  }

  false
}

// A pixel starts with its surface position in these.
pub const u_register = 0
pub const v_register = 1
