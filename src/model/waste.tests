// Compares the idle counts and the waste map's legend with the model's.
import ../area { Extent }
import ../helpers { draw, single }
import ../samples
import ../settings { Settings }
import ../waste
import ./model { run_model }
import ./trials { SmallSide, any_view, expect_as_model, settings_for }

test "each line's steps and each pixel's idle steps are those of the model's masks" (
  seed: u32,
  compares: Bool,
  width: SmallSide,
  height: SmallSide,
) {
  sample = samples.make_up(seed, compares)
  settings = settings_for(seed, Extent { width, height })
  expect_as_model(sample, settings)

  // The block size changes only the waste.
  if not compares {
    alone = draw(sample.source, Settings { ..settings, block: single }).work.total()
    expect alone.idle == 0 and alone.working == draw(sample.source, settings).work.total().working
  }
}

test "the map's legend tells of just the neighbors that ran out of view" (
  seed: u32,
  compares: Bool,
  width: SmallSide,
  height: SmallSide,
) {
  sample = samples.make_up(seed, compares)
  settings = any_view(seed, Extent { width, height })
  model = run_model(sample, settings)
  printed = waste.map(draw(sample.source, settings)).lines()
  expect printed.filter(line => line[0] is not '+' | '|').join("\n")
    == model.legend(settings).join("\n")
}
