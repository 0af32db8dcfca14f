// One pixel's state, and what an instruction does to it when it's switched on. Nothing here can see
// another pixel.
import ./arithmetic { Operation }
import ./layout
import ./program { Action, Address, Axis, Instruction, Number, Operand, Program, Register }
import ./proofs/alone
import ./proofs/together

pub type StepCount = Int where it >= 0
pub data Color { red: Number, green: Number, blue: Number }

pub type Cause =
  | no_answer(operation: Operation, a: Number, b: Number)
  | no_neighbor(axis: Axis, absence: Absence)
  | out_of_steps

// Why a neighbor has no value to give.
pub type Absence = in_another_block | on_another_path | has_returned | stopped_at(line: Int)

// What the block tells a pixel that asks for a difference. `first` is the value of the left or
// upper pixel.
pub type Reply = values(first: Number, second: Number) | refused(Absence)

pub data Fault { line: Int, cause: Cause }
pub type State = running | finished(Color) | stopped(Fault)

pub data Pixel {
  at: Address,  // the instruction that it needs next
  registers: List<Number>,
  return_to: List<Address>,  // for each helper, since none can call itself
  steps_left: StepCount,
  state: State,
}

pub fn Pixel.new(code: Program, u: Number, v: Number, max_steps: StepCount) -> Pixel {
  var registers = List<Number>.filled(code.register_count, 0.0)
  registers[program.u_register] = u
  registers[program.v_register] = v
  return_to = List<Address>.filled(code.outline.exits.size, 0)
  Pixel { at: code.entry, registers, return_to, steps_left: max_steps, state: :running }
}

pub fn Pixel.read(self, operand: Operand) -> Number {
  match operand {
    :register(register) => @registers[register]
    :constant(number) => number
  }
}

// Whether the pixel has the registers, the helper and the step that this action needs.
pub spec fn Pixel.can_take(self, action: Action) -> Bool {
  layout.has_registers(action, @registers.size)
    and (@steps_left >= 1 or @state is not :running)
    and @at < Size.max_items()
    and if action is :call(helper, _) | :go_back(helper) { helper < @return_to.size } else { true }
}

pub inline fn Pixel.step(edit self, instruction: Instruction) {
  proved require @state is :running and @can_take(instruction.action)

  claim never panics
  claim identical(self, alone.after_step(old self, instruction))

  line = instruction.line
  match instruction.action {
    :compute(target, operation, a, b, c) => {
      @compute(target, operation, @read(a), @read(b), @read(c), line)
    }
    // A pixel that's alone has no neighbor. In a block, this goes to `take_reply` instead.
    :difference(_, axis, _) => @stop(line, :no_neighbor(axis, :in_another_block))
    :jump(to) => @at = to
    :jump_unless(condition, to) => @at = if @read(condition) == 0.0 { to } else { @at + 1 }
    :call(helper, entry) => {
      @return_to[helper] = @at + 1
      @at = entry
    }
    :go_back(helper) => @at = @return_to[helper]
    :finish(red, green, blue) => {
      @state = :finished(Color { red: @read(red), green: @read(green), blue: @read(blue) })
    }
  }

  @count_step(line)
}

// Runs a `difference` instruction.
pub fn Pixel.take_reply(edit self, reply: Reply, target: Register, axis: Axis, line: Int) {
  claim identical(self, together.after_reply(old self, reply, target, axis, line))

  match reply {
    :values(first, second) => @compute(target, :subtract, second, first, 0.0, line)
    :refused(absence) => @stop(line, :no_neighbor(axis, absence))
  }

  @count_step(line)
}

fn Pixel.compute(
  edit self,
  target: Register,
  operation: Operation,
  a: Number,
  b: Number,
  c: Number,
  line: Int,
) {
  answer = operation.apply(a, b, c)
  if answer.is_finite() {
    @registers[target] = answer
    @at += 1
  } else {
    @stop(line, :no_answer(operation, a, b))
  }
}

// Only a pixel's own steps count against its limit. If waiting for others did, the outcome would
// depend on the block size.
fn Pixel.count_step(edit self, line: Int) {
  @steps_left -= 1
  if @steps_left == 0 and @state is :running { @stop(line, :out_of_steps) }
}

fn Pixel.stop(edit self, line: Int, cause: Cause) { @state = :stopped(Fault { line, cause }) }
