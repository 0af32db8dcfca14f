// What it means to run one pixel alone, with no block and no mask. Only claims use this.
import ../pixel { Cause, Color, Fault, Pixel }
import ../program { Instruction, Number, Operand, Program, Register }

// The pixel once it has finished or stopped.
pub spec fn at_end(code: Program, start: Pixel) -> Pixel {
  decreases start.steps_left

  if start.state is not :running { return start }
  instruction = code.instructions.get(start.at) else return start
  next = after_step(start, instruction)
  if start.steps_left <= 1 { next } else { at_end(code, next) }
}

pub spec fn after_step(before: Pixel, instruction: Instruction) -> Pixel {
  claim result.steps_left == max(before.steps_left - 1, 0)

  counted(after_action(before, instruction), instruction.line)
}

// Takes a step off the pixel's limit, and stops it if that was its last.
pub spec fn counted(moved: Pixel, line: Int) -> Pixel {
  after = Pixel { ..moved, steps_left: max(moved.steps_left - 1, 0) }
  if after.state is :running and after.steps_left == 0 {
    stopped(after, line, :out_of_steps)
  } else {
    after
  }
}

spec fn after_action(before: Pixel, instruction: Instruction) -> Pixel {
  match instruction.action {
    :compute(target, operation, a, b, c) => {
      answer = operation.apply(value(before, a), value(before, b), value(before, c))
      if answer.is_finite() {
        advanced(stored(before, target, answer))
      } else {
        stopped(before, instruction.line, :no_answer(operation, value(before, a), value(before, b)))
      }
    }
    :difference(_, axis, _) =>
      stopped(before, instruction.line, :no_neighbor(axis, :in_another_block))
    :jump(to) => Pixel { ..before, at: to }
    :jump_unless(condition, to) => {
      if value(before, condition) == 0.0 { Pixel { ..before, at: to } } else { advanced(before) }
    }
    :call(helper, entry) => {
      if helper >= before.return_to.size { return before }
      return_to = before.return_to.with_item_at(helper, advanced(before).at)
      Pixel { ..before, at: entry, return_to }
    }
    :go_back(helper) => Pixel { ..before, at: before.return_to.get(helper) else 0 }
    :finish(red, green, blue) => {
      color = Color {
        red: value(before, red),
        green: value(before, green),
        blue: value(before, blue),
      }

      Pixel { ..before, state: :finished(color) }
    }
  }
}

// A spec function needs a value for every input. The defaults below are for a register, a helper or
// an address that doesn't exist, where the real code panics.
pub spec fn value(owner: Pixel, operand: Operand) -> Number {
  match operand {
    :register(register) => owner.registers.get(register) else 0.0
    :constant(number) => number
  }
}

pub spec fn stored(before: Pixel, target: Register, number: Number) -> Pixel {
  if target >= before.registers.size { return before }
  Pixel { ..before, registers: before.registers.with_item_at(target, number) }
}

pub spec fn advanced(before: Pixel) -> Pixel { Pixel { ..before, at: min(before.at + 1, 1 << 56) } }

pub spec fn stopped(before: Pixel, line: Int, cause: Cause) -> Pixel {
  Pixel { ..before, state: :stopped(Fault { line, cause }) }
}
