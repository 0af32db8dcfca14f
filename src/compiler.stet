// Checks a texture's names and types, and turns it into one instruction stream.
import math
import ./builtins
import ./emitter { Emitter, Place, Value, constant }
import ./parser
import ./program { Program }
import ./syntax { Body, Expression, Function, Statement }
import ./tokens { Mistake }

type Variable { place: Place }

type Compiler {
  code: Emitter,
  variables: Map<Text, Variable> = Map(),  // those in scope, in the order they were declared
}

const entry_name = "texture"

pub fn compile(source: Str) -> Program {
  var compiler = Compiler { code: Emitter() }
  functions = parser.parse(source)
  for function in functions {
    if function.name != entry_name { fail unsupported(function.line) }
    entry = compiler.code.next_address()
    compiler.texture(function)
    return compiler.code.into_program(entry)
  }

  fail Mistake { line: 1, message: "there's no `fn {entry_name}(u, v)`" }
}

fn unsupported(line: Int) -> Mistake { Mistake { line, message: "this isn't supported yet" } }

fn Compiler.texture(edit self, function: Function) {
  parameters = function.parameters
  if parameters.size != 2 or parameters.any(each => (each.type_name else "number") != "number") {
    fail Mistake { line: function.line, message: "`{entry_name}` has to take two numbers, u and v" }
  }

  for index, register in [program.u_register, program.v_register] {
    place = Place { kind: :number, registers: [register] }
    @declare(parameters[index].name, Variable { place }, function.line)
  }

  @function_body(function)
}

fn Compiler.function_body(edit self, function: Function) {
  if @body(function.body) is :goes_on {
    message = "`{function.name}` can reach its end without a `return`"
    fail Mistake { line: function.body.end_line, message }
  }

  @variables.clear()
}

// Whether any pixel can come out at the end of a piece of code.
type Flow = goes_on | leaves

fn Compiler.body(edit self, body: Body) -> Flow {
  var flow = Flow.goes_on
  for statement in body.statements {
    next = @statement(statement) catch TooDeep(_) {
      fail Mistake { line: statement.line, message: "this is too long for one expression" }
    }

    if next is :leaves { flow = :leaves }
  }

  flow
}

fn Compiler.statement(edit self, statement: Statement) -> Flow {
  line = statement.line
  match statement.form {
    :declare(name, expression) => {
      value = @expression(expression)
      @declare(name, Variable { place: @code.stored_copy(value, line) }, line)
      :goes_on
    }
    :assign(name, expression) => {
      value = @expression(expression)
      @code.store(@assignable(name, line), value, line)
      :goes_on
    }
    :return_value(expression) => {
      @return_value(@expression(expression), line)
      :leaves
    }
    else => fail unsupported(line)
  }
}

fn Compiler.return_value(edit self, value: Value, line: Int) {
  value.require_type([:vec, :number], line)
  @code.emit(:finish(value.part(0), value.part(1), value.part(2)), line)
}

fn Compiler.declare(edit self, name: Str, variable: Variable, line: Int) {
  if name == "pi" or @variables.has(name) {
    fail Mistake { line, message: "`{name}` is already defined" }
  }

  @variables[name] = variable
}

fn Compiler.variable(self, name: Str, line: Int) -> Variable {
  @variables.get(name) else fail Mistake { line, message: "there's no variable `{name}` here" }
}

fn Compiler.assignable(self, name: Str, line: Int) -> Place { @variable(name, line).place }

fn Compiler.expression(edit self, expression: Expression) -> Value {
  max_depth syntax.max_nesting

  line = expression.line
  match expression.form {
    :number(number) => constant(number)
    :boolean(is_true) => constant(if is_true { 1.0 } else { 0.0 }, :bool)
    :variable("pi") => constant(math.pi)
    :variable(name) => @variable(name, line).place.value()
    :negative(operand) => @negative(@expression(operand), line)
    :arithmetic(operation, left, right) => {
      operands = [@expression(left), @expression(right)]
      @code.apply(operation, operands, line)
    }
    :call(name, arguments) => {
      values = arguments.map(argument => @expression(argument))
      builtins.call(edit @code, name, values, line)
    }
    :component(whole, name) => component(@expression(whole), name, line)
    else => fail unsupported(line)
  }
}

// A negative literal costs no step.
fn Compiler.negative(edit self, value: Value, line: Int) -> Value {
  if value.kind is :number and value.part(0) is :constant(number) { return constant(-number) }
  @code.apply(:negate, [value], line)
}

fn component(whole: Value, name: Str, line: Int) -> Value {
  whole.require_type([:vec], line)
  match name {
    "x" | "r" => whole.component(0)
    "y" | "g" => whole.component(1)
    "z" | "b" => whole.component(2)
    else => fail Mistake { line, message: "a vec has x, y and z, or r, g and b, but no `{name}`" }
  }
}
