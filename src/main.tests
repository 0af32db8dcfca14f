// What the tests in command/ share. They run the real main on a simulated machine.
import server/scenarios

pub const ramp = `fn texture(u, v) { return u }`

// The source is in a file named "in".
pub fn with_texture(source: Str, scene: fn()) {
  scenarios.run(main, autostart: false, files: [("in", source)], scene)
}

pub fn show_every_section() -> Text {
  Section.all.map(section => "--show {section.name}").join(" ")
}

pub table LineEnding | text: Str {
  lf                 | "\n"
  cr_lf              | "\r\n"
  cr                 | "\r"
}

pub type LineEndings = List<LineEnding> where it.size >= 1

// Ends the lines with each of these in turn. No line is empty, so a CR and an LF never meet.
pub fn joined(lines: [Text], endings: LineEndings) -> Text {
  List.filled_by(lines.size, index => lines[index] + endings[index % endings.size].text).join("")
}
