// The path that a pixel takes through the code, and a proof that only differing paths waste work.
import ../area
import ../program { Address, Program }
import ../settings { Settings }
import ./tiling
import ./together { Group, Step }

// The instructions that the pixel at `index` ran in these steps, in order.
pub spec fn path(steps: [Step], index: Int) -> [Address] {
  steps.filter(step => step.has(index)).map(step => step.address)
}

spec fn path_at(code: Program, settings: Settings, x: Int, y: Int) -> [Address] {
  block = tiling.block_of(code, settings, x, y) else return []
  index = block.area.index_at(x, y) else return []
  path(block.steps(code), index)
}

// This includes any pixels that run just outside the view.
pub spec fn has_one_path(code: Program, settings: Settings) -> Bool {
  opaque

  whole = tiling.covered(code, settings)
  every x in whole.left..whole.right() {
    every y in whole.top..whole.bottom() {
      path_at(code, settings, x, y) == path_at(code, settings, whole.left, whole.top)
    }
  }
}

spec fn are_all_on(steps: [Step]) -> Bool {
  every step in steps { not step.mask.has(false) }
}

pub proof fn no_line_is_idle(code: Program, settings: Settings) {
  require has_one_path(code, settings)

  claim every entry in together.entries(tiling.steps(code, settings)) { entry.idle == 0 }

  all_on_below(code, settings, tiling.covered(code, settings).top)
}

pub proof fn no_pixel_is_idle(code: Program, settings: Settings, x: Int, y: Int) {
  require has_one_path(code, settings)

  claim (tiling.idle_steps_at(code, settings, x, y) else 0) == 0

  all_on_in_block(code, settings, x, y)
}

proof fn all_on_below(code: Program, settings: Settings, top: Int) {
  require has_one_path(code, settings)

  claim are_all_on(tiling.steps_below(code, settings, top))
  decreases tiling.covered(code, settings).bottom() - top

  left = tiling.covered(code, settings).left
  first = tiling.area_of(code, settings, left, top) else return
  all_on_beside(code, settings, left, top)
  all_on_below(code, settings, first.top + first.height)
}

proof fn all_on_beside(code: Program, settings: Settings, left: Int, top: Int) {
  require has_one_path(code, settings)

  claim are_all_on(tiling.steps_beside(code, settings, left, top))
  decreases tiling.covered(code, settings).right() - left

  first = tiling.area_of(code, settings, left, top) else return
  all_on_in_block(code, settings, left, top)
  all_on_beside(code, settings, first.left + first.width, top)
}

proof fn all_on_in_block(code: Program, settings: Settings, x: Int, y: Int) {
  require has_one_path(code, settings)

  claim if tiling.block_of(code, settings, x, y) is some(block) { are_all_on(block.steps(code)) }

  within = tiling.area_of(code, settings, x, y) else return
  block = tiling.at_start(code, settings, within)
  whole = tiling.covered(code, settings)
  shared_path = path_at(code, settings, whole.left, whole.top)
  prove every index in 0..block.pixels.size { path(block.steps(code), index) == shared_path } by {
    area.index_of_position(within, index)
    tiling.shares_block(code, settings, within, within.x_of(index), within.y_of(index))
    prove path_at(code, settings, within.x_of(index), within.y_of(index)) == shared_path
  }

  all_on(code, block, shared_path)
}

proof fn all_on(code: Program, group: Group, shared_path: [Address]) {
  require every index in 0..group.pixels.size { path(group.steps(code), index) == shared_path }

  claim are_all_on(group.steps(code))
  decreases group.fuel()

  step = group.next_step(code) else return
  next = group.after(code, step.address)
  leader = group.pixels.find_where(member => together.is_on(member, step.address)) else return
  starts_with_step(code, group, leader)
  prove every index in 0..group.pixels.size {
    step.has(index) and path(next.steps(code), index) == shared_path[1..]
  } by {
    starts_where_it_is(code, group, index)
    starts_with_step(code, group, index)
  }

  all_on(code, next, shared_path[1..])
}

proof fn starts_with_step(code: Program, group: Group, index: Int) {
  claim if group.next_step(code) is some(step) {
    spec rest = path(group.after(code, step.address).steps(code), index)
    path(group.steps(code), index) == if step.has(index) { [step.address] + rest } else { rest }
  }
}

proof fn starts_where_it_is(code: Program, group: Group, index: Int) {
  require 0 <= index < group.pixels.size

  claim if path(group.steps(code), index).first() is some(address) {
    together.is_on(group.pixels[index], address)
  }

  decreases group.fuel()

  step = group.next_step(code) else return
  starts_where_it_is(code, group.after(code, step.address), index)
}
