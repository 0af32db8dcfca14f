// Finds the line at which two runs of a pixel first jump apart.
//
// It runs both again, side by side. So drawing a picture records nothing, and a long loop takes no
// memory here.
import ./area { Area, Extent, Position, Side, Span }
import ./arithmetic { Operation }
import ./block { Block }
import ./picture
import ./program { Program }
import ./proofs/in_bounds
import ./proofs/quads
import ./proofs/tiling
import ./runs { Run }
import ./settings { Settings }

// `settings` are those of the ordinary run. The pixel has to get a color in both runs.
pub fn line(code: Program, settings: Settings, position: Position, run: Run) -> Int? {
  within = surroundings(code, settings, position)
  index = (position.y - within.top) * within.width + position.x - within.left
  ordinary = picture.starting_block(code, settings, within)
  shifted = picture.starting_block(code, Settings { ..settings, run }, within)
  first_jump(code, ordinary, shifted, index)
}

fn first_jump(code: Program, take ordinary: Block, take shifted: Block, index: Size) -> Int? {
  proved require in_bounds.holds_group(code, ordinary.group())
    and in_bounds.holds_group(code, shifted.group())

  // Until a comparison comes out differently, the pixel runs the same instructions in both.
  while ordinary.pixels[index].state is :running {
    instruction = code.instructions[ordinary.pixels[index].at]
    ordinary.advance(code, index)
    shifted.advance(code, index)

    // Only a loop's count overwrites its own operand, so a `%` still has its right side here.
    :compute(target, operation, _, right, _) = instruction.action else continue
    gap = ordinary.pixels[index].registers[target] - shifted.pixels[index].registers[target]
    if is_jump(operation, gap.abs(), ordinary.pixels[index].read(right)) { return instruction.line }
  }

  none
}

// `gap` is the distance between the operation's two answers.
fn is_jump(operation: Operation, gap: F64, ordinary_right: F64) -> Bool {
  match operation {
    :less | :at_most | :greater | :at_least | :equal | :unequal => gap != 0.0
    :floor | :fract | :step | :smoothstep | :sin | :cos | :noise | :random => gap > 0.25
    :remainder => gap * 4.0 > ordinary_right.abs()
    :assign | :negate | :add | :subtract | :multiply | :divide => false
    :abs | :sqrt | :exp | :log | :tan | :atan2 | :pow | :min | :max | :clamp | :mix => false
  }
}

// The pixels that can affect this one: the part of its quad that's in its block.
fn surroundings(code: Program, settings: Settings, position: Position) -> Area {
  if not code.compares_neighbors() {
    return Area { left: position.x, top: position.y, width: 1, height: 1 }
  }

  (left, width) = pair_in_block(position.x, settings.block.width)
  (top, height) = pair_in_block(position.y, settings.block.height)
  Area { left, top, width, height }
}

// Returns the first column or row, and how many there are.
fn pair_in_block(coordinate: Size, block_side: Side) -> (Size, Span) {
  spec start = coordinate - coordinate % block_side
  spec other = area.partner(coordinate)
  claim if start <= other < start + block_side {
    result.0 == min(coordinate, other) and result.1 == 2
  } else {
    result.0 == coordinate and result.1 == 1
  }

  first = coordinate - coordinate % 2
  if (first + 1) % block_side == 0 { (coordinate, 1) } else { (first, 2) }
}

// So a pixel that's run again ends as it did in its whole block.
pub proof fn surroundings_are_enough(code: Program, settings: Settings, position: Position) {
  require code.compares_neighbors(), settings.view().contains(position)

  spec part = tiling.at_start(code, settings, surroundings(code, settings, position))
  claim identical(
    part.at_end(code).pixel_at(position.x, position.y)?.state,
    tiling.state_at(code, settings, position.x, position.y),
  )

  whole = tiling.block_of(code, settings, position.x, position.y) else return
  quads.part_runs_alone(code, part, whole)
}

// Unless the texture compares neighbors, the same line is blamed for any block size.
pub proof fn line_ignores_block_size(
  code: Program,
  settings: Settings,
  block: Extent,
  position: Position,
  run: Run,
) {
  require not code.compares_neighbors()

  claim line(code, settings, position, run)
    == line(code, Settings { ..settings, block }, position, run)
}
