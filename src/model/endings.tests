// Compares each pixel's color or error with the model's.
import ../area { Extent, Position }
import ../helpers { draw, quad, settings_of, single }
import ../samples
import ../settings { Settings }
import ./model { Lane, Model, run_model }
import ./trials { SmallSide, cropped, expect_as_model, expect_endings, settings_for }

type Quads = Int where 1 <= it <= 5

test "without comparisons, each pixel ends as it does alone" (
  seed: u32,
  width: SmallSide,
  height: SmallSide,
) {
  sample = samples.make_up(seed, compares: false)
  settings = settings_for(seed, Extent { width, height })
  alone = run_model(sample, Settings { ..settings, block: single })
  expect_endings(draw(sample.source, settings), alone.ended)
}

test "with comparisons, any even block ends as its quads do alone" (
  seed: u32,
  across: Quads,
  down: Quads,
) {
  sample = samples.make_up(seed, compares: true)
  settings = settings_for(seed, Extent { width: 2 * across, height: 2 * down })
  in_quads = run_model(sample, Settings { ..settings, block: quad })
  expect_endings(draw(sample.source, settings), in_quads.shown(settings))
}

test "a crop's pixels end as in the whole picture, and its steps are the model's" (
  seed: u32,
  compares: Bool,
  wavy: Bool,
  width: SmallSide,
  height: SmallSide,
) {
  sample = samples.make_up(seed, compares, wavy)
  whole = settings_for(seed, Extent { width, height })
  settings = cropped(whole, seed)
  expect_endings(draw(sample.source, settings), run_model(sample, whole).shown(settings))
  expect_as_model(sample, settings)
}

test "an odd-sized picture is as the model says, at every step limit" {
  sample = samples.make_up(u32(each(0..12)), compares: true)
  for max_steps in 1..=80 {
    expect_as_model(sample, settings_of(3, 1, Extent { width: 4, height: 2 }, max_steps))
  }
}

// Whether a lane has this neighbor, and was refused by it.
fn Model.has_refusal(self, is_wanted: fn(Lane) -> Bool) -> Bool {
  @ended.any(asker => {
    some(:refused(_, axis, _)) = asker.ending else return false
    @ended.any(other => (other.x, other.y) == asker.neighbor(axis) and is_wanted(other))
  })
}

// These cases are too rare to leave to a hundred generated inputs, so this looks for them.
test "a neighbor that's out of steps, or outside the picture, is missed as the model says" {
  var out_of_steps = 0, outside = 0
  for seed in 0..400 {
    sample = samples.make_up(u32(seed), compares: true)
    settings = settings_for(u32(seed), Extent { width: 4, height: 2 })
    model = run_model(sample, settings)
    is_late = model.has_refusal(lane => lane.ending is some(:out_of_steps(_)))
    is_outside = model.has_refusal(lane => not settings.size.area()
      .contains(Position { x: lane.x, y: lane.y }))
    if is_late or is_outside { expect_as_model(sample, settings) }
    out_of_steps += Int(is_late)
    outside += Int(is_outside)
  }

  expect out_of_steps >= 5 and outside >= 5
}

type Unreached = helper_above | helper_below | after_return

// Each addition goes on a line that's already there, so that the lines keep their numbers.
fn with_unreached(source: Str, where_to: Unreached, expression: Str) -> Text {
  spare = "fn spare(u, v) \{ return {expression} }"
  match where_to {
    :helper_above => "{spare} {source}"
    :helper_below => "{source} {spare}"
    :after_return => "{source.trim_suffix("}")} u = {expression} }"
  }
}

test "code that no pixel can reach changes no color and no count" (
  seed: u32,
  where_to: Unreached,
  width: SmallSide,
  height: SmallSide,
) {
  sample = samples.make_up(seed, compares: false)
  settings = settings_for(seed, Extent { width, height })
  plain = draw(sample.source, settings)
  for expression in ["1 / 0", "dx(u)", "dy(v)", "fwidth(u * v)"] {
    source = with_unreached(sample.source, where_to, expression)
    drawn = draw(source, settings)
    expect drawn.rows == plain.rows
    for line in 0..=source.lines().size {
      expect drawn.work.on_line(line) == plain.work.on_line(line)
    }
  }
}

// Without this, the comparisons with the model could pass on textures that all end at their first
// line.
test "the made-up textures reach every ending, and their pixels part" {
  var colors = 0, errors = 0, refusals = 0, parted = 0
  settings = settings_of(8, 4, quad, max_steps: 1_000_000)
  for seed in 0..40 {
    ended = run_model(samples.make_up(u32(seed), compares: true), settings).ended
    colors += Int(ended.any(lane => lane.ending is some(:color(_))))
    errors += Int(ended.any(lane => lane.ending is some(:error(_))))
    refusals += Int(ended.any(lane => lane.ending is some(:refused(_, _, _))))
    parted += Int(ended.any(lane => lane.ending is some(:color(_)) and lane.idle_steps > 0))
  }

  expect colors >= 30 and errors >= 10 and refusals >= 5 and parted >= 15
}

test "the made-up textures use each part of the language" {
  sources = List.filled_by(40, seed => samples.make_up(u32(seed), compares: true).source)
  for words in [
    "else if", "(not ", "fwidth(", "dy(vec(", "p = vec(", "normalize(", "= g(", "break",
  ] {
    expect sources.any(source => source.contains(words))
  }

  expect sources.any(source => source.cut_text("fn texture").0.contains("= f("))
}
