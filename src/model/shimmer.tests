// Compares smooth colors, shimmer and blame with the model's.
import math
import ../area { Extent, Position }
import ../blame
import ../helpers { settings_of, survey_of }
import ../samples { Sample }
import ../settings { Settings }
import ./model { first_jump, in_view, run_all }
import ./trials { SmallSide, among, cropped, ending_of, settings_for }

fn distance(one: [F64], other: [F64]) -> F64 {
  [0, 1, 2].map(channel => (one[channel] - other[channel]).abs()).max()
    else panic("there are three")
}

// Returns the source of the line that's blamed for each shimmering pixel, or "-".
fn expect_survey_as_model(sample: Sample, settings: Settings) -> List<Text> {
  surveyed = survey_of(sample.source, settings)
  var blamed = List<Text>()
  for lanes in run_all(sample, settings) {
    position = Position { x: lanes[8].x, y: lanes[8].y }
    found = among(lanes[8], surveyed.rows, surveyed.corner())
    if lanes.find_where(lane => lane.clamped() is none) is some(lowest) {
      is_shifted = lanes[8].clamped() is not none
      expect ending_of(found.smooth_state()) == lanes[if is_shifted { lowest } else { 8 }].ending
      expect (found is :stopped_when_shifted(_)) == is_shifted
      continue
    }

    colors = lanes.filter_map(lane => lane.clamped())
    mean = [0, 1, 2].map(channel => math.exact_sum(colors.map(color => color[channel])) / 17.0)
    (:measured(spread), :finished(smooth)) = (found, found.smooth_state()) else panic("no color")
    expect distance([smooth.red, smooth.green, smooth.blue], mean) < 1e-14
    expect (spread.shimmer() - distance(colors[8], mean)).abs() < 1e-14
    expect spread.furthest == colors.find_max_by(color => distance(color, colors[8]))

    line = first_jump(lanes[8], lanes[spread.furthest])
    expect blame.line(surveyed.code, settings, position, spread.furthest) == line
    if spread.shimmer() >= 0.1 {
      blamed.push(if line is some(number) { sample.source.lines()[number - 1] } else { "-" })
    }
  }

  blamed
}

test "each pixel's smooth color, shimmer, error and blame are the model's" (
  seed: u32,
  compares: Bool,
  wavy: Bool,
  width: SmallSide,
  height: SmallSide,
) {
  sample = samples.make_up(seed, compares, wavy)
  _ = expect_survey_as_model(sample, settings_for(seed, Extent { width, height }))
}

test "a crop's smooth colors, shimmer, errors and blame are the model's, and the whole picture's" (
  seed: u32,
  compares: Bool,
  width: SmallSide,
  height: SmallSide,
) {
  sample = samples.make_up(seed, compares, wavy: true)
  whole = settings_for(seed, Extent { width, height })
  settings = cropped(whole, seed)
  _ = expect_survey_as_model(sample, settings)

  (full, part) = (survey_of(sample.source, whole), survey_of(sample.source, settings))
  expect part.rows.flat_map(row => copy row) == in_view(settings).map(((x, y)) => full.rows[y][x])
}

// Without this, the tests above could pass on textures that never shimmer.
test "the wavy textures are blamed on each kind of line, in blocks that cut quads too" {
  var blamed = List<Text>()
  settings = settings_of(5, 3, Extent { width: 3, height: 2 }, max_steps: 1_000_000)
  for seed in 0..150 {
    sample = samples.make_up(u32(seed), compares: true, wavy: true)
    blamed.append(expect_survey_as_model(sample, settings))
  }

  expect blamed.has("-")
  for words in ["if ", "for ", "while ", "fract(", "sin(", " % "] {
    expect blamed.any(line => line.contains(words))
  }
}
