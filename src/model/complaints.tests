// Compares the errors that are printed about neighbors with the model's.
import ../area { Extent, Position }
import ../faults
import ../helpers { draw, survey_of }
import ../samples { Sample }
import ../settings { Settings }
import ../values
import ./model { Lane, run_all }
import ./trials { SmallSide, any_view }

// Each different complaint is listed once, with its first pixel and a count.
fn expect_listed(messages: [Text], lanes: [Lane], settings: Settings, suffix: Str) {
  in_rows = lanes.sorted_by(lane => (lane.y, lane.x))
  expected = Set.of(in_rows.filter_map(lane => lane.complaint(settings))).keys().map(complaint => {
    alike = in_rows.filter(lane => lane.complaint(settings) == complaint)
    more = if alike.size > 1 { " and {alike.size - 1} more" } else { "" }
    "{complaint}, at pixel {alike[0].x},{alike[0].y}{more}{suffix}"
  })

  expect messages.filter(message => message.contains("neighbor")).sorted() == expected.sorted()
}

// Returns the errors that are listed.
fn expect_complaints_as_model(sample: Sample, settings: Settings) -> List<Text> {
  drawn = draw(sample.source, settings)
  all_runs = run_all(sample, settings)
  ordinary = all_runs.map(lanes => lanes[8])
  for lane in ordinary {
    complaint = lane.complaint(settings) else continue
    row = values.of_row(drawn, lane.y - drawn.corner().y)
    expect row.lines().has("{lane.x} {lane.y} stopped at {complaint}")
    expect values.sample(drawn, [Position { x: lane.x, y: lane.y }]).ends_with(" {complaint}\n")
  }

  shifted = all_runs
    .filter(lanes => lanes[8].clamped() is not none)
    .flat_map(lanes => copy lanes.filter(lane => lane.clamped() is none).first_items(1))
  listed = faults.summarize(drawn)
  listed_shifted = faults.summarize_shifted(survey_of(sample.source, settings))
  expect_listed(listed, ordinary, settings, "")
  expect_listed(listed_shifted, shifted, settings, " (shifted)")
  listed + listed_shifted
}

test "a missing neighbor is said to be outside just if it isn't drawn" (
  seed: u32,
  width: SmallSide,
  height: SmallSide,
) {
  sample = samples.make_up(seed, compares: true, wavy: true)
  _ = expect_complaints_as_model(sample, any_view(seed, Extent { width, height }))
}

// Without this, the test above could pass on textures that never miss a neighbor outside.
test "neighbors are missed inside and outside, for every reason, in shifted runs too" {
  var listed = List<Text>()
  for seed in 0..1000 {
    sample = samples.make_up(u32(seed), compares: true, wavy: true)
    settings = any_view(u32(seed), Extent { width: 3, height: 2 })
    listed.append(expect_complaints_as_model(sample, settings))
  }

  for place in ["neighbor that", "outside the picture that", "outside the crop that"] {
    there = listed.filter(message => message.contains(place))
    for words in ["dx", "dy", "block", "path", "returned", "stopped", "(shifted)"] {
      expect there.any(message => message.contains(words))
    }
  }
}
