import ./emitter { constant }
import ./pixel { Pixel }
import ./program { Number }

fn vec(x: Number, y: Number, z: Number) -> Value {
  Value { kind: :vec, parts: [:constant(x), :constant(y), :constant(z)] }
}

// Emits the call, runs it on a pixel, and returns the parts of its result.
fn answer(name: Str, arguments: [Value]) -> List<F64> {
  var code = Emitter()
  value = call(edit code, name, arguments, 1)
  code.emit(:finish(value.part(0), value.part(1), value.part(2)), 1)
  compiled = code.into_program(entry: 0)
  var member = Pixel(compiled, 0.0, 0.0, 100)
  for instruction in compiled.instructions { member.step(instruction) }
  value.parts.map(part => F64(member.read(part)))
}

test "a function of numbers works on each part of a vec" {
  expect answer("max", [constant(1.0), constant(2.0)]) == [2.0]
  expect answer("max", [vec(1.0, 5.0, 3.0), constant(2.0)]) == [2.0, 5.0, 3.0]
  expect answer("mix", [constant(0.0), vec(4.0, 8.0, 0.0), constant(0.25)]) == [1.0, 2.0, 0.0]
}

test "the functions of whole vecs" {
  expect answer("dot", [vec(1.0, 2.0, 3.0), vec(4.0, 5.0, 6.0)]) == [32.0]
  expect answer("length", [vec(2.0, 3.0, 6.0)]) == [7.0]
  expect answer("normalize", [vec(0.0, 3.0, 4.0)]) == [0.0, 0.6, 0.8]
  expect answer("noise", [vec(0.5, 1.5, 0.0)]) == answer("noise", [constant(0.5), constant(1.5)])
}

test "a wrong call is a mistake" {
  one = constant(1.0)
  expect answer("add", [one, one]) fails Mistake {
    message: "there's no function `add` above this one",
    ..,
  }

  expect answer("sin", [one, one]) fails Mistake {
    message: "`sin` takes 1 argument, but is given 2",
    ..,
  }

  expect answer("length", [one]) fails Mistake {
    message: "expected a vec, but this is a number",
    ..,
  }

  expect answer("noise", []) fails Mistake {
    message: "`noise` takes one vec, or one to three numbers",
    ..,
  }
}
