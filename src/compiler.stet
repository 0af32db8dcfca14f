// Checks a texture's names and types, and turns it into one instruction stream.
//
// The order of the instructions decides where pixels meet again, as block.stet explains. So the
// code keeps the order of the source, and `continue` jumps ahead to the end of its loop.
// layout.stet checks the result.
import math
import ./arithmetic { Operation }
import ./builtins
import ./emitter { Emitter, Place, Type, Value, constant }
import ./parser
import ./program { Address, HelperId, Program }
import ./syntax { Arm, Body, Expression, Function, Parameter, Statement }
import ./tokens { Mistake }

type Variable { place: Place, is_counter: Bool = false }

// The jumps out of a loop's body, which have yet to be given their destinations.
type LoopExits { breaks: List<Address> = [], continues: List<Address> = [] }

// A function can only call the helpers above it. So nothing recurses, and each helper can have
// registers of its own.
type Helper { id: HelperId, entry: Address, parameters: List<Place>, result: Place }

// What a helper's `return`s have in common. The first of them decides the type.
type Returns { result: Place? = none, jumps: List<Address> = [] }

type Compiler {
  code: Emitter,
  helpers: Map<Text, Helper> = Map(),
  returns: Returns? = none,                // none outside a helper
  variables: Map<Text, Variable> = Map(),  // those that are in scope
  loops: List<LoopExits> = [],             // the innermost is last
}

const entry_name = "texture"

pub fn compile(source: Str) -> Program {
  var compiler = Compiler { code: Emitter() }, entry: Address? = none
  for function in parser.parse(source) {
    (name, line) = (function.name, function.line)
    if builtins.has(name)
        or compiler.helpers.has(name)
        or (name == entry_name and entry is not none) {
      fail Mistake { line, message: "there's already a function `{name}`" }
    }

    if name == entry_name {
      entry = compiler.code.next_address()
      compiler.texture(function)
    } else {
      compiler.helper(function)
    }
  }

  start = entry else fail Mistake { line: 1, message: "there's no `fn {entry_name}(u, v)`" }
  compiler.code.into_program(start)
}

fn Compiler.texture(edit self, function: Function) {
  parameters = function.parameters
  if parameters.size != 2
      or parameters.any(each => parameter_type(each, function.line) is not :number) {
    fail Mistake { line: function.line, message: "`{entry_name}` has to take two numbers, u and v" }
  }

  for index, register in [program.u_register, program.v_register] {
    place = Place { kind: :number, registers: [register] }
    @declare(parameters[index].name, Variable { place }, function.line)
  }

  @function_body(function)
}

fn Compiler.helper(edit self, function: Function) {
  var parameters = List<Place>()
  for parameter in function.parameters {
    place = @code.new_place(parameter_type(parameter, function.line))
    @declare(parameter.name, Variable { place }, function.line)
    parameters.push(place)
  }

  entry = @code.next_address()
  @returns = Returns {}
  @function_body(function)
  returns = @returns.take() else panic("only the end of a helper clears its returns")
  result = returns.result
    else fail Mistake { line: function.line, message: "`{function.name}` never returns" }

  // Pixels that return early wait here, so that they all go back together.
  id = @helpers.size
  @code.land(returns.jumps)
  @code.emit(:go_back(id), function.body.end_line)
  @helpers[function.name] = Helper { id, entry, parameters, result }
}

fn parameter_type(parameter: Parameter, line: Int) -> Type {
  name = parameter.type_name else return :number
  Type.from_name(name)
    else fail Mistake { line, message: "a type is number, vec or bool, and not `{name}`" }
}

fn Compiler.function_body(edit self, function: Function) {
  if @body(function.body) is :goes_on {
    message = "`{function.name}` can reach its end without a `return`"
    fail Mistake { line: function.body.end_line, message }
  }

  @variables.clear()
}

// Whether any pixel can come out at the end of a piece of code.
type Flow = goes_on | leaves

fn Compiler.body(edit self, body: Body) -> Flow {
  var flow = Flow.goes_on
  for statement in body.statements {
    next = @statement(statement) catch TooDeep(_) {
      fail Mistake { line: statement.line, message: "this is too long for one expression" }
    }

    if next is :leaves { flow = :leaves }
  }

  for statement in body.statements {
    if statement.form is :declare(name, _) { _ = @variables.swap_remove(name) }
  }

  flow
}

fn Compiler.statement(edit self, statement: Statement) -> Flow {
  line = statement.line
  match statement.form {
    :declare(name, expression) => {
      value = @expression(expression)
      @declare(name, Variable { place: @code.stored_copy(value, line) }, line)
      :goes_on
    }
    :assign(name, expression) => {
      value = @expression(expression)
      @code.store(@assignable(name, line), value, line)
      :goes_on
    }
    :return_value(expression) => {
      @return_value(@expression(expression), line)
      :leaves
    }
    :branch(arms, otherwise) => @branch(arms, otherwise)
    :while_loop(condition, body) => @while_loop(condition, body, line)
    :for_loop(counter, from, to, body) => @for_loop(counter, from, to, body, line)
    :break_loop => {
      jump = @code.jump_ahead(line)
      @innermost_loop("break", line).breaks.push(jump)
      :leaves
    }
    :continue_loop => {
      jump = @code.jump_ahead(line)
      @innermost_loop("continue", line).continues.push(jump)
      :leaves
    }
  }
}

fn Compiler.branch(edit self, arms: [Arm], otherwise: Body?) -> Flow {
  var to_end = List<Address>()
  for index, arm in arms {
    condition = @expression(arm.condition)
    to_next_arm = @code.jump_ahead_unless(condition, arm.line)
    is_last = index == arms.size - 1 and otherwise is none
    if @body(arm.body) is :goes_on and not is_last {
      to_end.push(@code.jump_ahead(arm.body.end_line))
    }

    @code.land([to_next_arm])
  }

  last_flow = if otherwise is some(body) { @body(body) } else { Flow.goes_on }
  @code.land(to_end)
  if to_end.is_empty() { last_flow } else { :goes_on }
}

fn Compiler.while_loop(edit self, condition: Expression, body: Body, line: Int) -> Flow {
  top = @code.next_address()
  goes_again = @expression(condition)
  to_end = @code.jump_ahead_unless(goes_again, line)
  breaks = @loop_body(body)
  @code.emit(:jump(top), body.end_line)
  @code.land(breaks + [to_end])
  if condition.form is :boolean(true) and breaks.is_empty() { :leaves } else { :goes_on }
}

fn Compiler.for_loop(
  edit self,
  name: Str,
  from: Expression,
  to: Expression,
  body: Body,
  line: Int,
) -> Flow {
  first = @number(from)
  last = @number(to)
  counter = @code.stored_copy(first, line)
  limit = @code.stored_copy(last, line)  // The body may change the variable that this came from.
  @declare(name, Variable { place: counter, is_counter: true }, line)

  top = @code.next_address()
  goes_again = @test(:less, counter.value(), limit.value(), line)
  to_end = @code.jump_ahead_unless(goes_again, line)
  breaks = @loop_body(body)
  @code.compute(counter, :add, [counter.value(), constant(1.0)], body.end_line)
  @code.emit(:jump(top), body.end_line)
  @code.land(breaks + [to_end])
  _ = @variables.swap_remove(name)
  :goes_on
}

// Returns the jumps of the body's `break`s.
fn Compiler.loop_body(edit self, body: Body) -> List<Address> {
  @loops.push(LoopExits {})
  _ = @body(body)
  exits = @loops.pop() else panic("each loop removes only its own exits")
  @code.land(exits.continues)
  exits.breaks
}

fn Compiler.innermost_loop(self, keyword: Str, line: Int) -> edit LoopExits fails Mistake {
  @loops.last() else fail Mistake { line, message: "`{keyword}` has to be inside a loop" }
}

fn Compiler.return_value(edit self, value: Value, line: Int) {
  if edit @returns is some(returns) {
    result = returns.result else @code.new_place(value.kind)
    @code.store(result, value, line)
    returns.result = result
    returns.jumps.push(@code.jump_ahead(line))
  } else {
    value.require_type([:vec, :number], line)
    @code.emit(:finish(value.part(0), value.part(1), value.part(2)), line)
  }
}

fn Compiler.declare(edit self, name: Str, variable: Variable, line: Int) {
  if name == "pi" or @variables.has(name) {
    fail Mistake { line, message: "`{name}` is already defined" }
  }

  @variables[name] = variable
}

fn Compiler.variable(self, name: Str, line: Int) -> Variable {
  @variables.get(name) else fail Mistake { line, message: "there's no variable `{name}` here" }
}

fn Compiler.assignable(self, name: Str, line: Int) -> Place {
  if name == "pi" or @variable(name, line).is_counter {
    fail Mistake { line, message: "`{name}` can't be assigned to" }
  }

  @variable(name, line).place
}

fn Compiler.expression(edit self, expression: Expression) -> Value {
  max_depth syntax.max_nesting

  line = expression.line
  match expression.form {
    :number(number) => constant(number)
    :boolean(is_true) => constant(if is_true { 1.0 } else { 0.0 }, :bool)
    :variable("pi") => constant(math.pi)
    :variable(name) => @variable(name, line).place.value()
    :negative(operand) => @negative(@expression(operand), line)
    :arithmetic(operation, left, right) => {
      operands = [@expression(left), @expression(right)]
      @code.apply(operation, operands, line)
    }
    :call(name, arguments) => {
      values = arguments.map(argument => @expression(argument))
      @call(name, values, line)
    }
    :component(whole, name) => component(@expression(whole), name, line)
    :comparison(operation, left, right) => @test(operation, @number(left), @number(right), line)
    :opposite(operand) => @opposite(@condition(operand), line)
    :both(left, right) => @short_circuit(left, right, settled_by: false, line: line)
    :either(left, right) => @short_circuit(left, right, settled_by: true, line: line)
  }
}

fn Compiler.call(edit self, name: Str, arguments: [Value], line: Int) -> Value {
  if name == entry_name {
    fail Mistake { line, message: "`{entry_name}` can't be called" }
  }

  helper = @helpers.get(name) else return builtins.call(edit @code, name, arguments, line)
  builtins.require_count(name, helper.parameters.size, arguments, line)
  for index, parameter in helper.parameters { @code.store(parameter, arguments[index], line) }
  @code.emit(:call(helper.id, helper.entry), line)

  // In `f(1) + f(2)`, the second call would overwrite the first one's result.
  @code.stored_copy(helper.result.value(), line).value()
}

fn Compiler.number(edit self, expression: Expression) -> Value {
  value = @expression(expression)
  value.require_type([:number], expression.line)
  value
}

fn Compiler.condition(edit self, expression: Expression) -> Value {
  value = @expression(expression)
  value.require_type([:bool], expression.line)
  value
}

fn Compiler.test(edit self, operation: Operation, left: Value, right: Value, line: Int) -> Value {
  place = @code.new_place(:bool)
  @code.compute(place, operation, [left, right], line)
  place.value()
}

fn Compiler.opposite(edit self, condition: Value, line: Int) -> Value {
  @test(:equal, condition, constant(0.0), line)
}

// `and` and `or` are branches. A pixel whose left side settles the answer is switched off for the
// right side, so `x != 0 and 1 / x > 2` raises no error.
fn Compiler.short_circuit(
  edit self,
  left: Expression,
  right: Expression,
  settled_by: Bool,
  line: Int,
) -> Value {
  first = @condition(left)
  answer = @code.stored_copy(first, line)
  needs_second = if settled_by { @opposite(first, line) } else { first }
  to_end = @code.jump_ahead_unless(needs_second, line)
  second = @condition(right)
  @code.store(answer, second, right.line)
  @code.land([to_end])
  answer.value()
}

// A negative literal costs no step.
fn Compiler.negative(edit self, value: Value, line: Int) -> Value {
  if value.kind is :number and value.part(0) is :constant(number) { return constant(-number) }
  @code.apply(:negate, [value], line)
}

fn component(whole: Value, name: Str, line: Int) -> Value {
  whole.require_type([:vec], line)
  match name {
    "x" | "r" => whole.component(0)
    "y" | "g" => whole.component(1)
    "z" | "b" => whole.component(2)
    else => fail Mistake { line, message: "a vec has x, y and z, or r, g and b, but no `{name}`" }
  }
}
