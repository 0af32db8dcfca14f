// What it means to gather a pixel's 17 runs, and proofs of what follows. Only claims use this.
import ../area { Extent }
import ../outcome { Outcome }
import ../pixel { Color, State }
import ../program { Program }
import ../settings { Settings }
import ./alone
import ./tiling

// These aren't taken from runs.stet, on purpose. They're the spec's own, so that a slip in the
// code's numbers fails a proof.
pub const run_count = 17
const ordinary_run = 8

// How the pixel in this column and row ends, in the run that the settings name. `tiling.state_at`
// always runs the pixel's block. This runs the pixel alone wherever it can, and so doesn't depend
// on the block size there. `picture.render` is proved to agree with both.
pub spec fn state_in_run(code: Program, settings: Settings, x: Int, y: Int) -> State {
  if code.compares_neighbors() { return tiling.state_at(code, settings, x, y) else :running }
  alone.at_end(code, tiling.first_state(code, settings, x, y)).state
}

// How it ends in each of the runs.
pub spec fn states_at(code: Program, settings: Settings, x: Int, y: Int) -> [State] {
  opaque

  claim result.size == run_count
  claim every run in 0..run_count {
    identical(result[run], state_in_run(code, Settings { ..settings, run }, x, y))
  }

  range_list(0, run_count).map(run => state_in_run(code, Settings { ..settings, run }, x, y))
}

// The outcome once the first `count` runs have been added. It's none if one of them hadn't ended.
pub spec fn gathered(states: [State], count: Int) -> Outcome? {
  require states.size == run_count, 0 <= count <= run_count

  decreases count

  if count == 0 {
    return if states[ordinary_run] is :running { none } else { Outcome(states[ordinary_run]) }
  }

  earlier = try gathered(states, count - 1)
  if earlier is not :measured(_) { return earlier }
  if states[count - 1] is :running { none } else { earlier.with_run(count - 1, states[count - 1]) }
}

// A pixel is measured just if it got a color in every run. Otherwise it has the error of the
// ordinary run, or else that of the lowest.
pub proof fn no_error_is_lost(states: [State], count: Int) {
  require states.size == run_count, 0 <= count <= run_count

  claim if gathered(states, count) is some(found) {
    match found {
      :measured(_) => states[ordinary_run] is :finished(_) and have_colors(states, count)
      :stopped(fault) => identical(states[ordinary_run], :stopped(fault))
      :stopped_when_shifted(fault) => states[ordinary_run] is :finished(_) and any run in 0..count {
        identical(states[run], :stopped(fault)) and have_colors(states, run)
      }
    }
  }

  decreases count

  if count > 0 { no_error_is_lost(states, count - 1) }
}

spec fn have_colors(states: [State], count: Int) -> Bool {
  every run, state in states { run >= count or state is :finished(_) }
}

pub proof fn equal_colors_are_kept(states: [State], color: Color) {
  require states.size == run_count,
    every state in states { state is :finished(own) and looks_same(own, color) }

  claim gathered(states, run_count) is some(:measured(spread))
    and spread.shimmer() == 0.0
    and spread.smooth().red == color.red.clamp(0.0, 1.0)
    and spread.smooth().green == color.green.clamp(0.0, 1.0)
    and spread.smooth().blue == color.blue.clamp(0.0, 1.0)

  never_drifts(states, color, run_count)
}

spec fn looks_same(one: Color, other: Color) -> Bool {
  one.red.clamp(0.0, 1.0) == other.red.clamp(0.0, 1.0)
    and one.green.clamp(0.0, 1.0) == other.green.clamp(0.0, 1.0)
    and one.blue.clamp(0.0, 1.0) == other.blue.clamp(0.0, 1.0)
}

proof fn never_drifts(states: [State], color: Color, count: Int) {
  require states.size == run_count, 0 <= count <= run_count
  require every state in states { state is :finished(own) and looks_same(own, color) }

  claim gathered(states, count) is some(:measured(spread))
    and is_still(spread.red, color.red)
    and is_still(spread.green, color.green)
    and is_still(spread.blue, color.blue)
  decreases count

  if count > 0 { never_drifts(states, color, count - 1) }
}

spec fn is_still(channel: outcome.Channel, level: F64) -> Bool {
  channel.ordinary == level.clamp(0.0, 1.0) and channel.drift == 0.0
}

// So the later runs can be skipped once every pixel has stopped.
pub proof fn stays_stopped(states: [State], count: Int) {
  require states.size == run_count,
    0 <= count <= run_count,
    gathered(states, count) is not some(:measured(_))

  claim identical(gathered(states, run_count), gathered(states, count))
  decreases run_count - count

  if count < run_count { stays_stopped(states, count + 1) }
}

// Unless the texture compares neighbors, each of a pixel's runs ends the same for any block size.
// So its smooth color, shimmer and error are the same too.
pub proof fn runs_ignore_block_size(
  code: Program,
  settings: Settings,
  block: Extent,
  x: Int,
  y: Int,
) {
  require not code.compares_neighbors()

  claim identical(
    states_at(code, settings, x, y),
    states_at(code, Settings { ..settings, block }, x, y),
  )
}
