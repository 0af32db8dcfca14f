// What to draw, and how to run it.
import ./area { Crop, Extent, Position }
import ./runs { Run }

pub type StepLimit = Int where it >= 1

pub data Settings {
  size: Extent,
  block: Extent,
  max_steps: StepLimit,
  run: Run = runs.ordinary,
  crop: Crop? = none,
} where if crop is some(part) { part.fits(size) }

// The pixels to draw.
pub fn Settings.view(self) -> Crop {
  // The claims about a picture are of these pixels, so this mustn't leave any out.
  claim if @crop is some(part) {
    result == part
  } else {
    result.corner.x == 0 and result.corner.y == 0 and result.size == @size
  }

  @crop else Crop { corner: Position { x: 0, y: 0 }, size: @size }
}

// What the report calls those pixels.
pub fn Settings.view_name(self) -> Str {
  if @crop is none { "picture" } else { "crop" }
}
