// What one pixel's runs come to: a smooth color and a shimmer, or else an error. The runs are added
// one at a time, so that their 17 pictures needn't be kept.
import ./pixel { Color, Fault, State }
import ./runs { Run }

pub type Outcome = measured(Spread) | stopped(Fault) | stopped_when_shifted(Fault)

// How a pixel's clamped colors lie around its ordinary one. `distance` is that of the furthest run.
pub data Spread { red: Channel, green: Channel, blue: Channel, furthest: Run, distance: F64 }

// `drift` adds up each run's difference from the ordinary level. Adding up the levels themselves
// would round, and then 17 equal levels wouldn't have that level as their mean.
pub data Channel { ordinary: F64, drift: F64 }

// The outcome before any run has been added.
pub fn Outcome.new(ordinary: State) -> Outcome {
  require ordinary is not :running

  match ordinary {
    :finished(color) => :measured(Spread {
      red: Channel(color.red),
      green: Channel(color.green),
      blue: Channel(color.blue),
      furthest: 0,
      distance: 0.0,
    })
    :stopped(fault) => :stopped(fault)
    :running => panic("a picture's pixels have all ended")
  }
}

// The runs have to come in order, since the first error is kept, and so is the first of a tie.
pub fn Outcome.with_run(self, run: Run, state: State) -> Outcome {
  require state is not :running

  :measured(spread) = self else return self
  match state {
    :finished(color) => :measured(spread.with_color(run, color))
    :stopped(fault) => :stopped_when_shifted(fault)
    :running => panic("a picture's pixels have all ended")
  }
}

// The smooth color or the error, for a preview to draw.
pub fn Outcome.smooth_state(self) -> State {
  claim (result is :finished(_)) == (self is :measured(_))
  claim if self is :stopped(fault) | :stopped_when_shifted(fault) {
    identical(result, :stopped(fault))
  }

  match self {
    :measured(spread) => :finished(spread.smooth())
    :stopped(fault) | :stopped_when_shifted(fault) => :stopped(fault)
  }
}

pub fn Spread.smooth(self) -> Color {
  Color { red: @red.mean(), green: @green.mean(), blue: @blue.mean() }
}

pub fn Spread.shimmer(self) -> F64 { largest(@red.shimmer(), @green.shimmer(), @blue.shimmer()) }

fn Spread.with_color(self, run: Run, color: Color) -> Spread {
  distance = @distance_to(color)
  is_further = distance > @distance
  Spread {
    red: @red.with_level(color.red),
    green: @green.with_level(color.green),
    blue: @blue.with_level(color.blue),
    furthest: if is_further { run } else { @furthest },
    distance: if is_further { distance } else { @distance },
  }
}

fn Spread.distance_to(self, color: Color) -> F64 {
  largest(@red.gap(color.red).abs(), @green.gap(color.green).abs(), @blue.gap(color.blue).abs())
}

fn largest(red: F64, green: F64, blue: F64) -> F64 { max(red, max(green, blue)) }

fn Channel.new(level: F64) -> Channel { Channel { ordinary: level.clamp(0.0, 1.0), drift: 0.0 } }
fn Channel.gap(self, level: F64) -> F64 { level.clamp(0.0, 1.0) - @ordinary }

fn Channel.with_level(self, level: F64) -> Channel {
  claim identical(result.ordinary, @ordinary)
  claim if @drift == 0.0 and level.clamp(0.0, 1.0) == @ordinary { result.drift == 0.0 }

  Channel { ..self, drift: @drift + @gap(level) }
}

fn Channel.mean(self) -> F64 { @ordinary + @drift / F64(runs.count) }
fn Channel.shimmer(self) -> F64 { (@mean() - @ordinary).abs() }
