// Proves that a crop shows what the whole picture has there, even where it cuts blocks and quads.
import ../area { Position }
import ../blame
import ../program { Program }
import ../runs { Run }
import ../settings { Settings }
import ./gathering
import ./quads
import ./tiling

spec fn uncropped(settings: Settings) -> Settings { Settings { ..settings, crop: none } }

spec fn is_in_crop(settings: Settings, x: Int, y: Int) -> Bool {
  settings.crop is some(crop)
    and crop.left <= x < crop.left + crop.width
    and crop.top <= y < crop.top + crop.height
}

// It starts with the same u and v, and ends with the same color or error, in any run.
pub proof fn pixel_is_unchanged(code: Program, settings: Settings, x: Int, y: Int) {
  require is_in_crop(settings, x, y)

  claim identical(
    tiling.first_state(code, settings, x, y),
    tiling.first_state(code, uncropped(settings), x, y),
  )
  claim identical(
    gathering.state_in_run(code, settings, x, y),
    gathering.state_in_run(code, uncropped(settings), x, y),
  )

  if not code.compares_neighbors() { return }
  cut = tiling.block_of(code, settings, x, y) else return
  whole = tiling.block_of(code, uncropped(settings), x, y) else return

  // Cutting a block to the crop parts no pixel from a neighbor.
  prove quads.is_part_of(cut, whole)
  quads.part_runs_alone(code, cut, whole)
}

// A pixel's smooth color and shimmer are gathered from these.
pub proof fn runs_are_unchanged(code: Program, settings: Settings, x: Int, y: Int) {
  require is_in_crop(settings, x, y)

  claim identical(
    gathering.states_at(code, settings, x, y),
    gathering.states_at(code, uncropped(settings), x, y),
  )

  prove every run in 0..gathering.run_count {
    identical(
      gathering.states_at(code, settings, x, y)[run],
      gathering.states_at(code, uncropped(settings), x, y)[run],
    )
  } by {
    pixel_is_unchanged(code, Settings { ..settings, run }, x, y)
  }
}

pub proof fn blame_is_unchanged(code: Program, settings: Settings, position: Position, run: Run) {
  require is_in_crop(settings, position.x, position.y)

  claim blame.line(code, settings, position, run)
    == blame.line(code, uncropped(settings), position, run)
}

// A pixel is in a block just if it's in the crop, or the texture compares neighbors and some of its
// quad is.
pub proof fn little_else_runs(code: Program, settings: Settings, x: Int, y: Int) {
  require settings.crop is not none, x >= 0, y >= 0

  spec (across, down) = (area.partner(x), area.partner(y))
  spec is_mate = is_in_crop(settings, across, y)
    or is_in_crop(settings, x, down)
    or is_in_crop(settings, across, down)
  spec is_needed = is_in_crop(settings, x, y) or (code.compares_neighbors() and is_mate)
  claim (tiling.area_of(code, settings, x, y) is not none) == is_needed
  claim every other_x: Int {
    every other_y: Int {
      if tiling.area_of(code, settings, other_x, other_y) is some(block) and block.has(x, y) {
        is_needed
      }
    }
  }
}
