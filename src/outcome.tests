import math
import ./helpers { gray }

fn fault_at(line: Int) -> Fault { Fault { line, cause: :out_of_steps } }

fn gathered(state_in: fn(Run) -> State) -> Outcome {
  var so_far = Outcome(state_in(8))
  for run in 0..17 { so_far = so_far.with_run(run, state_in(run)) }
  so_far
}

fn spread_of(state_in: fn(Run) -> State) -> Spread {
  :measured(spread) = gathered(state_in) else panic("the pixel stopped")
  spread
}

fn clamped_levels(color: Color) -> List<F64> {
  [color.red, color.green, color.blue].map(level => min(max(level, 0.0), 1.0))
}

test "seventeen equal colors give exactly that color, and no shimmer" {
  for thousandths in 0..=1000 {
    state = gray(F64(thousandths) / 1000.0)
    expect gathered(_ => state).smooth_state() == state
    expect spread_of(_ => state).shimmer() == 0.0
  }
}

test "the smooth color is the mean of the clamped colors" (colors: [Color; 17]) {
  spread = spread_of(run => :finished(colors[run]))
  smooth = spread.smooth()
  var widest = 0.0
  for channel, level in [smooth.red, smooth.green, smooth.blue] {
    mean = math.exact_sum(colors.map(color => clamped_levels(color)[channel])) / 17.0
    expect (level - mean).abs() < 1e-14
    widest = max(widest, (mean - clamped_levels(colors[8])[channel]).abs())
  }

  expect (spread.shimmer() - widest).abs() < 1e-14
}

test "the furthest run is found after clamping, and is the lowest of a tie" {
  expect spread_of(run => gray(if run == 3 { 1.0 } else if run == 5 { 9.0 } else { 0.5 })).furthest
    == 3
  expect spread_of(run => gray(if run == 3 { 1.0 } else if run == 16 { 0.0 } else { 0.6 })).furthest
    == 16
}

test "an error in any one run leaves no color" {
  failing = each(0..17)
  ended = gathered(run => if run == failing { :stopped(fault_at(1)) } else { gray(0.5) })
  expect ended.smooth_state() == :stopped(fault_at(1))
}

test "the error is the ordinary run's, or else that of the lowest run" {
  expect gathered(run => :stopped(fault_at(run))) == :stopped(fault_at(8))
  expect gathered(run => if run % 5 == 4 { :stopped(fault_at(run)) } else { gray(0.5) })
    == :stopped_when_shifted(fault_at(4))
}
