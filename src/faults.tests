import ./area { Area, Extent }
import ./helpers { draw, settings_of, single, survey_of, texture_of }

fn messages(body: Str) -> List<Text> {
  summarize(
    draw(texture_of([body]), settings_of(4, 2, Extent { width: 4, height: 2 }, max_steps: 100))
  )
}

test "errors are grouped by line and kind, and a good picture has none" {
  expect messages("return u").is_empty()
  expect messages("let a = sqrt(0.75 - u)\nreturn log(v - 0.5) / (u - 0.375)") == [
    "line 2: square root of a negative number, at pixel 3,0 and 1 more",
    "line 3: logarithm of zero or a negative number, at pixel 0,0 and 2 more",
    "line 3: division by zero, at pixel 1,1",
  ]
}

fn reason(body: Str) -> Text { messages(body)[0].trim_prefix("line 2: ").cut(',').0 }

test reason {
  "return u % 0"          => "division by zero"
  "return pow(0, -1)"     => "zero to a negative power"
  "return pow(-1, 0.5)"   => "fractional power of a negative number"
  "return pow(-9, 999)"   => "the result of `pow` is too large"
  "return 1e300 / 1e-300" => "the result of `/` is too large"
  `while true {}`         => "still running at the limit of --max-steps"
}

test "a missing neighbor's message says why it's missing" {
  expect reason(`if v < 0.5 { u = dy(u) } return u`)
    == "dy needs a neighbor that is switched off on another path"

  settings = settings_of(2, 1, single)
  fault = Fault { line: 1, cause: :no_neighbor(:across, :in_another_block) }
  expect Complaint(fault, Position { x: 0, y: 0 }, settings).describe()
    == "dx needs a neighbor that is in another block (give --block even sides)"
}

test "a crop lists only its own errors, by their places in the whole picture" {
  source = `fn texture(u, v) { return sqrt(0.72 - u) }`
  crop = Area { left: 2, top: 1, width: 2, height: 2 }
  settings = settings_of(4, 4, Extent { width: 4, height: 4 }, max_steps: 100, crop: crop)
  expect summarize(draw(source, settings))
    == ["line 1: square root of a negative number, at pixel 3,1 and 1 more"]
  expect summarize_shifted(survey_of(source, settings))
    == ["line 1: square root of a negative number, at pixel 2,1 and 1 more (shifted)"]
}
