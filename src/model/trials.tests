// What the comparisons with the model share: made-up settings, and checks of a whole picture.
import random
import ../area { Area, Extent, Position }
import ../helpers { draw }
import ../picture { Picture }
import ../pixel { State }
import ../samples { Sample }
import ../settings { Settings }
import ../tally { Work }
import ./model { Ending, Lane, run_model }

pub type SmallSide = Int where 1 <= it <= 9

// Half of the runs get a step limit that some of their pixels may reach. Generated numbers would
// mostly be tiny, so these come from the seed.
pub fn settings_for(seed: u32, block: Extent) -> Settings {
  var rng = random.new(seed ^ 0xffff_ffff)
  size = Extent { width: rng.between(1, 9), height: rng.between(1, 6) }
  Settings { size, block, max_steps: if rng.chance(0.5) { rng.between(1, 80) } else { 1_000_000 } }
}

// Crops a picture to any of its rectangles.
pub fn cropped(settings: Settings, seed: u32) -> Settings {
  var rng = random.new(seed ^ 0x5555_5555)
  (x, y) = (rng.below(settings.size.width), rng.below(settings.size.height))
  width = rng.between(1, settings.size.width - x)
  height = rng.between(1, settings.size.height - y)
  Settings { ..settings, crop: Area { left: x, top: y, width, height } }
}

// A picture, or half the time a crop of it.
pub fn any_view(seed: u32, block: Extent) -> Settings {
  whole = settings_for(seed, block)
  if seed % 2 == 0 { whole } else { cropped(whole, seed) }
}

pub fn ending_of(state: State) -> Ending? {
  match state {
    :running => none
    :finished(color) => :color([color.red, color.green, color.blue])
    :stopped(fault) => match fault.cause {
      :no_answer(_, _, _) => :error(fault.line)
      :no_neighbor(axis, absence) => :refused(fault.line, axis, absence)
      :out_of_steps => :out_of_steps(fault.line)
    }
  }
}

pub fn among<T: Copy>(lane: Lane, rows: [List<T>], corner: Position) -> T {
  rows[lane.y - corner.y][lane.x - corner.x]
}

pub fn expect_endings(drawn: Picture, lanes: [Lane]) {
  expect lanes.size == drawn.rows.sum(row => row.size)
  for lane in lanes {
    expect lane.ending is not none
      and ending_of(among(lane, drawn.rows, drawn.corner()).state) == lane.ending
  }
}

pub fn expect_as_model(sample: Sample, settings: Settings) {
  (drawn, model) = (draw(sample.source, settings), run_model(sample, settings))
  shown = model.shown(settings)
  expect_endings(drawn, shown)
  for lane in shown {
    expect among(lane, drawn.rows, drawn.corner()).idle_steps == lane.idle_steps
  }

  for line in 0..=sample.source.lines().size {
    expect drawn.work.on_line(line) == (model.work.get(line) else Work {})
  }

  // The lines tell of the waste that's on the map, and that of any pixels just outside it.
  outside = model.ended.sum(lane => lane.idle_steps) - shown.sum(lane => lane.idle_steps)
  expect drawn.rows.sum(row => row.sum(cell => cell.idle_steps)) + outside
    == drawn.work.total().idle
}
