import ./helpers { gray, program_of }

const u: Operand = :register(program.u_register)
const zero: Operand = :constant(0.0)
const one: Operand = :constant(1.0)

// Makes a row of pixels whose u is 0, 1, 2 and so on.
fn row_of(width: Size, code: Program) -> Block {
  area = Area { left: 0, top: 0, width, height: 1 }
  Block { area, pixels: List.filled_by(width, x => Pixel(code, F64(x), 0.0, 100)) }
}

test "a pixel that skips a division by zero raises no error" {
  code = program_of([:jump_unless(u, 2), :compute(0, :divide, one, u, zero), :finish(u, u, u)])
  var block = row_of(3, code)
  var work = Tally()
  _ = block.run(code, edit work)
  expect block.pixels.map(member => member.state) == [gray(0.0), gray(1.0), gray(0.5)]
}

test "pixels that leave a loop early wait for the others" {
  code = program_of([
    :jump_unless(u, 3),
    :compute(0, :subtract, u, one, zero),
    :jump(0),
    :finish(u, u, u),
  ])

  var block = row_of(3, code), masks = List<Text>()
  while block.next_address() is some(address) {
    mask = block.pixels.map(member => if is_on(member, address) { "x" } else { "." })
    masks.push(mask.join(""))
    _ = block.step(code, address)
  }

  expect masks.join(" ") == "xxx .xx .xx .xx ..x ..x ..x xxx"
}
