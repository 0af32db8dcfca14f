// What the tests of several modules share.
import ./area { Area, Extent, Side }
import ./compiler
import ./picture { Picture }
import ./pixel { Color, State }
import ./program { Action, Instruction, Program }
import ./settings { Settings, StepLimit }
import ./survey { Survey }

pub const single = Extent { width: 1, height: 1 }
pub const quad = Extent { width: 2, height: 2 }

// Wraps a texture's body. The first of these is line 2.
pub fn texture_of(lines: [Str]) -> Text { "fn texture(u, v) \{\n  {lines.join("\n  ")}\n}\n" }

pub fn settings_of(
  width: Side,
  height: Side,
  block: Extent,
  max_steps: StepLimit = 1000,
  crop: Area? = none,
) -> Settings {
  Settings { size: Extent { width, height }, block, max_steps, crop }
}

pub fn draw(source: Str, settings: Settings) -> Picture {
  picture.render(compiler.compile(source), settings)
}

pub fn survey_of(source: Str, settings: Settings) -> Survey {
  code = compiler.compile(source)
  survey.of(code, settings, picture.render(code, settings))
}

// Each action gets a line of its own.
pub fn program_of(actions: [Action]) -> Program {
  instructions =
    List.filled_by(actions.size, at => Instruction { action: actions[at], line: at + 1 })
  Program.of(instructions, entry: 0, register_count: 3) else panic("a bad layout")
}

pub fn gray(level: F64) -> State { :finished(Color { red: level, green: level, blue: level }) }
