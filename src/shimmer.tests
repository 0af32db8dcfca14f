import ./outcome { Channel }

fn mark_for(level: F64) -> Text {
  still = Channel { ordinary: 0.0, drift: 0.0 }
  blue = Channel { ordinary: 0.0, drift: level * 17.0 }
  mark(:measured(Spread { red: still, green: still, blue, furthest: 0, distance: 1.0 }))
}

test mark_for {
  0.0    => " "
  0.0999 => " "
  0.1    => "1"
  0.1999 => "1"
  0.5    => "5"
  0.9411 => "9"
}
