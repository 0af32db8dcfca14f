import ./program { Program }

const u: Operand = :register(program.u_register)
const missing: Operand = :register(3)
const zero: Operand = :constant(0.0)
const one: Operand = :constant(1.0)
const finish: Action = :finish(u, u, u)
const work: Action = :compute(2, :add, u, one, zero)

fn is_accepted(actions: [Action], entry: Address = 0) -> Bool {
  instructions = actions.map(action => Instruction { action, line: 1 })
  Program.of(instructions, entry, register_count: 3) is not none
}

test "a register has to exist" {
  expect is_accepted([work, :difference(2, :down, u), :jump_unless(u, 3), finish])
  action = each(
    Action.compute(3, :add, u, u, u),
    :compute(2, :add, missing, u, u),
    :compute(2, :add, u, missing, u),
    :compute(2, :add, u, u, missing),
    :difference(3, :down, u),
    :difference(2, :down, missing),
    :jump_unless(missing, 1),
    :finish(missing, u, u),
    :finish(u, missing, u),
    :finish(u, u, missing),
  )

  expect not is_accepted([action, finish])
}

test "a program needs registers for u and v, and a line for each instruction" {
  expect Program.of([Instruction { action: finish, line: 1 }], 0, register_count: 2) is not none
  expect Program.of([Instruction { action: finish, line: 1 }], 0, register_count: 1) is none
  expect Program.of([Instruction { action: finish, line: 0 }], 0, register_count: 2) is none
}

test "no pixel can run off the end, though code that none reaches may" {
  expect not is_accepted([])
  expect not is_accepted([finish], entry: 1)
  expect not is_accepted([work])
  expect not is_accepted([:jump(2), finish])
  expect not is_accepted([:jump_unless(each(u, zero), 2), finish])
  expect is_accepted([:jump_unless(one, 2), finish])
  expect is_accepted([finish, work])
}

test "a helper comes before its callers" {
  expect is_accepted([work, :go_back(0), :call(0, 0), :go_back(1), :call(1, 2), finish], entry: 4)
  expect not is_accepted([:call(0, 2), finish, :go_back(0)])
  expect not is_accepted([:call(0, 0), :go_back(0), :call(0, 0), finish], entry: 2)
  expect not is_accepted([:go_back(0), :call(1, 0), finish], entry: 1)
}

test "a helper is entered only by a call, and left only by its end" {
  expect not is_accepted([:go_back(0)])
  expect not is_accepted([:go_back(0), :call(0, 0), :jump(0)], entry: 1)
  expect not is_accepted([:jump(3), :go_back(0), :call(0, 0), finish], entry: 2)
  expect not is_accepted([finish, :go_back(0), :call(0, 0), finish], entry: 2)
  expect not is_accepted(
    [:jump_unless(u, 2), :go_back(0), :go_back(0), :call(0, 0), finish],
    entry: 3,
  )
}

test "only a plain jump goes backward" {
  expect is_accepted([:jump_unless(u, 2), :jump(0), finish])
  expect not is_accepted([work, :jump_unless(u, each(0, 1)), finish])
}

test "a loop jumps back only from its last instruction" {
  expect is_accepted([:jump_unless(u, 5), :jump_unless(u, 3), :jump(4), work, :jump(0), finish])

  // With this `continue`, a pixel would start its next pass while another is still in the last.
  expect not is_accepted([:jump_unless(u, 5), :jump_unless(u, 3), :jump(0), work, :jump(0), finish])
}

test "loops nest, and nothing jumps into the middle of one" {
  expect is_accepted([:jump_unless(u, 4), :jump_unless(u, 3), :jump(1), :jump(0), finish])
  expect not is_accepted([:jump_unless(u, 4), :jump_unless(u, 3), :jump(0), :jump(1), finish])

  // With this `else` after the branch's end, the pixels of the first arm wouldn't wait for it.
  expect not is_accepted([:jump_unless(u, 3), work, finish, work, :jump(2)])
}
