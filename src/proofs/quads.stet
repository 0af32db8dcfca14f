// Proves that a pixel's outcome depends only on its own quad, even if the texture compares
// neighbors.
import ../area { Extent, partner }
import ../program { Address, Program }
import ../settings { Settings }
import ./tiling
import ./together { Group, is_on }

pub spec fn has_even_blocks(settings: Settings) -> Bool {
  settings.block.width % 2 == 0 and settings.block.height % 2 == 0
}

pub spec fn in_quads(settings: Settings) -> Settings {
  Settings { ..settings, block: Extent { width: 2, height: 2 } }
}

// A pixel in a block with even sides ends just as it does when its quad runs alone.
pub proof fn even_block_ends_as_quad(code: Program, settings: Settings, x: Int, y: Int) {
  require has_even_blocks(settings)

  claim identical(
    tiling.state_at(code, settings, x, y),
    tiling.state_at(code, in_quads(settings), x, y),
  )

  block = tiling.block_of(code, settings, x, y) else return
  quad = tiling.block_of(code, in_quads(settings), x, y) else return
  starts_even(x, settings.block.width)
  starts_even(y, settings.block.height)

  // A block with even sides cuts no quad.
  prove is_part_of(quad, block)
  part_runs_alone(code, quad, block)
}

proof fn starts_even(coordinate: Int, side: Int) {
  require coordinate >= 0, side >= 1, side % 2 == 0

  claim (coordinate - coordinate % side) % 2 == 0
}

// Each pixel of `part` is in `whole` too, and has no neighbor there that it lacks in `part`.
pub spec fn is_part_of(part: Group, whole: Group) -> Bool {
  part.is_full() and whole.is_full() and every x: Int {
    every y: Int {
      if part.area.has(x, y) {
        identical(part.pixel_at(x, y), whole.pixel_at(x, y))
          and part.area.has(partner(x), y) == whole.area.has(partner(x), y)
          and part.area.has(x, partner(y)) == whole.area.has(x, partner(y))
      }
    }
  }
}

// Each step of the whole either is the part's own next step, or leaves the part as it was.
pub proof fn part_runs_alone(code: Program, part: Group, whole: Group) {
  require is_part_of(part, whole)

  claim is_part_of(part.at_end(code), whole.at_end(code))
  decreases whole.fuel()

  has_members(part, whole)
  step = whole.next_step(code) else return
  moves_along(code, part, whole, step.address)
  if any member in part.pixels { is_on(member, step.address) } {
    prove together.earliest(part.pixels) == step.address
    part_runs_alone(code, part.after(code, step.address), whole.after(code, step.address))
  } else {
    part_runs_alone(code, part, whole.after(code, step.address))
  }
}

proof fn has_members(part: Group, whole: Group) {
  require is_part_of(part, whole)

  claim every member in part.pixels {
    any other in whole.pixels { identical(member, other) }
  }

  prove every index, member in part.pixels {
    whole.area.index_at(part.area.x_of(index), part.area.y_of(index)) is some(other)
      and identical(member, whole.pixels[other])
  }
}

proof fn moves_along(code: Program, part: Group, whole: Group, address: Address) {
  require is_part_of(part, whole)

  claim is_part_of(part.after(code, address), whole.after(code, address))
}
