// The functions that every texture can call.
import ./arithmetic { Operation }
import ./emitter { Emitter, Value }
import ./tokens { Mistake }

// The functions that aren't a single operation.
table Composite | argument_count: Int {
  vec           | 3
  rgb           | 3
  dot           | 2
  length        | 1
  normalize     | 1
  dx            | 1
  dy            | 1
  fwidth        | 1
}

pub fn has(name: Str) -> Bool {
  Composite.from_name(name) is not none or operation_called(name) is not none
}

pub fn call(edit code: Emitter, name: Str, arguments: [Value], line: Int) -> Value {
  if Composite.from_name(name) is some(composite) {
    require_count(name, composite.argument_count, arguments, line)
    return call_composite(edit code, composite, arguments, line)
  }

  operation = operation_called(name)
    else fail Mistake { line, message: "there's no function `{name}` above this one" }

  if operation is :noise | :random {
    return code.apply(operation, coordinates(name, arguments, line), line)
  }

  require_count(name, operation.operand_count, arguments, line)
  code.apply(operation, arguments, line)
}

pub fn require_count(name: Str, count: Int, arguments: [Value], line: Int) {
  if arguments.size == count { return }
  wanted = count.with_noun("argument", "arguments")
  fail Mistake { line, message: "`{name}` takes {wanted}, but is given {arguments.size}" }
}

fn operation_called(name: Str) -> Operation? {
  Operation.all.first_where(operation => operation.spelling == name)
}

fn call_composite(
  edit code: Emitter,
  composite: Composite,
  arguments: [Value],
  line: Int,
) -> Value {
  match composite {
    :vec | :rgb => {
      for argument in arguments { argument.require_type([:number], line) }
      Value { kind: :vec, parts: arguments.map(argument => argument.part(0)) }
    }
    :dot => dot(edit code, arguments[0], arguments[1], line)
    :length => length(edit code, arguments[0], line)
    :normalize => {
      size = length(edit code, arguments[0], line)
      code.apply(:divide, [arguments[0], size], line)
    }
    :dx => code.difference(:across, arguments[0], line)
    :dy => code.difference(:down, arguments[0], line)
    :fwidth => {
      across = code.apply(:abs, [code.difference(:across, arguments[0], line)], line)
      down = code.apply(:abs, [code.difference(:down, arguments[0], line)], line)
      code.apply(:add, [across, down], line)
    }
  }
}

// A position is one vec, or up to three numbers.
fn coordinates(name: Str, arguments: [Value], line: Int) -> List<Value> {
  if arguments is [point] and point.kind is :vec {
    return List.filled_by(3, index => point.component(index))
  }

  if not 1 <= arguments.size <= 3 or arguments.any(argument => argument.kind is not :number) {
    fail Mistake { line, message: "`{name}` takes one vec, or one to three numbers" }
  }

  copy arguments
}

fn dot(edit code: Emitter, left: Value, right: Value, line: Int) -> Value {
  left.require_type([:vec], line)
  right.require_type([:vec], line)
  products = code.apply(:multiply, [left, right], line)
  first_two = code.apply(:add, [products.component(0), products.component(1)], line)
  code.apply(:add, [first_two, products.component(2)], line)
}

fn length(edit code: Emitter, vector: Value, line: Int) -> Value {
  square = dot(edit code, vector, vector, line)
  code.apply(:sqrt, [square], line)
}
