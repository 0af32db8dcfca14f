// Shows where a picture shimmers.
import ./outcome { Outcome, Spread }
import ./preview
import ./survey { Survey }

// One digit for each pixel. Only a pixel that doesn't shimmer is blank.
pub fn map(surveyed: Survey) -> Text { preview.framed(surveyed.rows, mark) + summary(surveyed) }

fn mark(pixel: Outcome) -> Text {
  :measured(spread) = pixel else return preview.shade(pixel.smooth_state())
  if shimmers(spread) { "{(spread.shimmer() * 10.0).to_int_clamped(1, 9)}" } else { " " }
}

fn shimmers(spread: Spread) -> Bool { spread.shimmer() >= 0.1 }

fn summary(surveyed: Survey) -> Text {
  var measured = 0, shimmering = 0, total = 0.0
  for row in surveyed.rows {
    for pixel in row {
      :measured(spread) = pixel else continue
      measured += 1
      shimmering += Int(shimmers(spread))
      total += spread.shimmer()
    }
  }

  mean = if measured == 0 { "" } else { " Mean {(total / F64(measured)).to_fixed(4)}." }
  "{shimmering.with_commas()} of {measured.with_commas()} pixels shimmer.{mean}\n"
}
