// Builds the instruction stream. A vec takes three registers, and an instruction for each.
import ./arithmetic { Operation }
import ./program { Action, Address, Axis, Instruction, Number, Operand, Program, Register }
import ./tokens { Mistake }

pub table Type | width: Size {
  number       | 1
  vec          | 3
  bool         | 1
}

// Where to find the result of an expression.
pub data Value { kind: Type, parts: List<Operand> }

// Where a value can be stored.
pub data Place { kind: Type, registers: List<Register> }

pub fn constant(number: Number, kind: Type = :number) -> Value {
  Value { kind, parts: [:constant(number)] }
}

// A number stands for a vec with that number in each part.
pub fn Value.part(self, index: Size) -> Operand {
  @parts[if @kind is :vec { index } else { 0 }]
}

pub fn Value.component(self, index: Size) -> Value {
  Value { kind: :number, parts: [@part(index)] }
}

pub fn Value.require_type(self, wanted: [Type], line: Int) {
  if wanted.has(@kind) { return }
  names = wanted.map(kind => "a {kind.name}").join(" or ")
  fail Mistake { line, message: "expected {names}, but this is a {@kind.name}" }
}

pub fn Place.value(self) -> Value {
  Value { kind: @kind, parts: @registers.map(register => Operand.register(register)) }
}

pub type Emitter { instructions: List<Instruction>, register_count: Size }

pub fn Emitter.new() -> Emitter { Emitter { instructions: [], register_count: 2 } }

pub fn Emitter.into_program(take self, entry: Address) -> Program {
  Program.of(@instructions, entry, @register_count)
    else panic("the compiler lays out its code as layout.stet says")
}

pub fn Emitter.next_address(self) -> Address { @instructions.size }

pub fn Emitter.emit(edit self, action: Action, line: Int) {
  @instructions.push(Instruction { action, line })
}

// No register is used for two things, so a value stays good until its own place is stored to.
pub fn Emitter.new_place(edit self, kind: Type) -> Place {
  first = @register_count
  @register_count += kind.width
  Place { kind, registers: List.filled_by(kind.width, index => first + index) }
}

// Applies the operation to numbers, or to each part if any operand is a vec.
pub fn Emitter.apply(edit self, operation: Operation, operands: [Value], line: Int) -> Value {
  for operand in operands { operand.require_type([:number, :vec], line) }
  place = @new_place(if operands.any(operand => operand.kind is :vec) { :vec } else { :number })
  @compute(place, operation, operands, line)
  place.value()
}

// Operands that are left out are 0.
pub fn Emitter.compute(
  edit self,
  place: Place,
  operation: Operation,
  operands: [Value],
  line: Int,
) {
  for index, target in place.registers {
    var parts = operands.map(operand => operand.part(index))
    parts.grow_to(3, :constant(0.0))
    @emit(:compute(target, operation, parts[0], parts[1], parts[2]), line)
  }
}

pub fn Emitter.difference(edit self, axis: Axis, value: Value, line: Int) -> Value {
  value.require_type([:number, :vec], line)
  place = @new_place(value.kind)
  for index, target in place.registers { @emit(:difference(target, axis, value.part(index)), line) }
  place.value()
}

pub fn Emitter.store(edit self, place: Place, value: Value, line: Int) {
  value.require_type([place.kind], line)

  // In `p = vec(p.y, p.x, 0)`, storing the first part would spoil the second.
  reads_place = place.value().parts.any(part => value.parts.has(part))
  source = if reads_place { @stored_copy(value, line).value() } else { value }
  @compute(place, :assign, [source], line)
}

pub fn Emitter.stored_copy(edit self, value: Value, line: Int) -> Place {
  place = @new_place(value.kind)
  @compute(place, :assign, [value], line)
  place
}

// These two emit a jump whose destination isn't known yet, and return its address for `land`.
pub fn Emitter.jump_ahead(edit self, line: Int) -> Address {
  @emit(:jump(0), line)
  @instructions.size - 1
}

pub fn Emitter.jump_ahead_unless(edit self, condition: Value, line: Int) -> Address {
  condition.require_type([:bool], line)
  @emit(:jump_unless(condition.part(0), 0), line)
  @instructions.size - 1
}

// Points these jumps at the next instruction to be emitted.
pub fn Emitter.land(edit self, jumps: [Address]) {
  here = @next_address()
  for address in jumps {
    @instructions[address].action = match @instructions[address].action {
      :jump(_) => :jump(here)
      :jump_unless(condition, _) => :jump_unless(condition, here)
      else => panic("only a jump can land")
    }
  }
}
