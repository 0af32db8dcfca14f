import ./helpers { program_of }

const u: Operand = :register(program.u_register)
const v: Operand = :register(program.v_register)
const zero: Operand = :constant(0.0)

// Runs a pixel at (6, 2).
fn outcome(actions: [Action], max_steps: Size = 100) -> State {
  code = program_of(actions)
  var pixel = Pixel(code, 6.0, 2.0, max_steps)
  while pixel.state is :running { pixel.step(code.instructions[pixel.at]) }
  pixel.state
}

test "a pixel computes a color from its position" {
  expect outcome([:compute(2, :divide, u, v, zero), :finish(u, v, :register(2))])
    == :finished(Color { red: 6.0, green: 2.0, blue: 3.0 })
}

test "a conditional jump is taken only if its condition is false" {
  expect outcome([:jump_unless(u, 2), :finish(u, u, u), :finish(v, v, v)])
    == outcome([:finish(u, u, u)])
  expect outcome([:jump_unless(zero, 2), :finish(u, u, u), :finish(v, v, v)])
    == outcome([:finish(v, v, v)])
}

test "an operation with no answer stops the pixel" {
  expect outcome([:jump(1), :compute(2, :divide, u, zero, zero), :finish(u, u, u)])
    == :stopped(Fault { line: 2, cause: :no_answer(:divide, 6.0, 0.0) })
}

test "a pixel may use all of its steps, and no more" {
  actions: List<Action> = [:jump(1), :jump(2), :finish(u, u, u)]
  expect outcome(actions, max_steps: 3) is :finished(_)
  expect outcome(actions, max_steps: 2) == :stopped(Fault { line: 2, cause: :out_of_steps })
  expect outcome([:jump(0)]) == :stopped(Fault { line: 1, cause: :out_of_steps })
}
