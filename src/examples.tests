// Checks that the textures in examples/ show what their comments say.
import ./area { Area, Extent, Side }
import ./faults
import ./helpers { draw, settings_of, survey_of }
import ./settings { Settings }
import ./shimmer

const files = embed "../examples/"

fn source_of(name: Str) -> Text {
  (_, bytes) = files.first_where(file => file.0 == "{name}.texture") else panic("no such example")
  bytes.utf8_lossy()
}

fn in_blocks_of(side: Side) -> Settings {
  settings_of(32, 16, Extent { width: side, height: side }, max_steps: 100_000)
}

fn errors_in(source: Str) -> List<Text> { faults.summarize(draw(source, in_blocks_of(4))) }

fn reds(name: Str, y: Size) -> List<F64> {
  draw(source_of(name), in_blocks_of(4)).rows[y].map(cell => {
    :finished(color) = cell.state else panic("a pixel has no color")
    F64(color.red)
  })
}

test "the sound examples have no errors" {
  name = each("disc", "mandelbrot", "marble", "floor", "floor_speed", "floor_filtered")
  expect errors_in(source_of(name)).is_empty()
}

test "larger blocks waste more on the Mandelbrot set" {
  idle = [1, 2, 16].map(side => draw(source_of("mandelbrot"), in_blocks_of(side)).work.total().idle)
  expect 0 == idle[0] < idle[1] < idle[2]
}

test "the floor changes too fast at the horizon, and filtering makes it gray there" {
  expect reds("floor", 0).all(red => red == 0.0 or red == 1.0)
  expect reds("floor_speed", 0).all(red => red > 1.0)
  expect reds("floor_speed", 15).all(red => red < 0.5)
  expect reds("floor_filtered", 0).all(red => 0.45 < red < 0.55)
  expect reds("floor_filtered", 13).any(red => red > 0.9)  // This row is clear of any edge.
}

const small = Extent { width: 32, height: 8 }

fn shimmer_total(source: Str, size: Extent = small, crop: Area? = none) -> Text {
  settings = Settings { size, block: small, max_steps: 100_000, crop }
  shimmer.map(survey_of(source, settings)).lines()[small.height + 2]
}

test "the floor shimmers as README.md shows, and much less once it's filtered" {
  expect shimmer_total(source_of("floor")) == "228 of 256 pixels shimmer. Mean 0.4148."
  expect shimmer_total(source_of("floor_filtered")) == "12 of 256 pixels shimmer. Mean 0.0220."
}

test "a patch of the floor at 1920x1080 shimmers as README.md shows" {
  size = Extent { width: 1920, height: 1080 }
  crop = Area { left: 400, top: 40, width: small.width, height: small.height }
  expect shimmer_total(source_of("floor"), size, crop) == "116 of 256 pixels shimmer. Mean 0.1112."
  expect shimmer_total(source_of("floor_filtered"), size, crop)
    == "14 of 256 pixels shimmer. Mean 0.0354."
}

test "the broken rings are mended by comparing before the branch" {
  broken = source_of("rings_broken")
  expect errors_in(broken).any(message => message.contains("it has returned"))

  blur = "  let blur = fwidth(r * 6)\n"
  mended = broken.replace(blur, "").replace("  if r >", "{blur}  if r >")
  expect errors_in(mended).is_empty()
}
