// What to draw, and how to run it.
import ./area { Area, Extent }
import ./runs { Run }

pub type StepLimit = Int where it >= 1

pub data Settings {
  size: Extent,
  block: Extent,
  max_steps: StepLimit,
  run: Run = runs.ordinary,
  crop: Area? = none,
} where if crop is some(part) { part.fits(size) }

// The pixels to draw.
pub fn Settings.view(self) -> Area {
  // The claims about a picture are of these pixels, so this mustn't leave any out.
  claim if @crop is some(part) {
    result == part
  } else {
    result == Area { left: 0, top: 0, width: @size.width, height: @size.height }
  }

  @crop else @size.area()
}
