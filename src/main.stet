// The `lockstep` command: reads a texture, runs it, and prints the report.
import cli
import io
import system
import ./area { Area, Extent, Position }
import ./compiler
import ./decoding
import ./faults
import ./picture { Picture }
import ./preview
import ./runs
import ./settings { Settings, StepLimit }
import ./shimmer
import ./survey { Survey }
import ./tokens { Mistake }
import ./values
import ./waste

type Section = preview | waste | colors | lines | values | shimmer | smooth

const default_sections: List<Section> = [:preview, :waste, :colors, :lines]
const default_size = Extent { width: 64, height: 32 }
const default_block = Extent { width: 8, height: 4 }
const max_pixels = 8192 * 8192

// Runs a texture on blocks of pixels in lockstep, and shows the work that its branches waste.
data Options {
  file: cli.FileOrDash,            // the texture, or - for standard input
  size: Extent = default_size,     // the picture's size in pixels
  crop: Area?,                     // draw only this part of the picture, whose top left is X,Y
  block: Extent = default_block,   // the pixels that run together
  show: List<Section>,             // print only these parts, in place of the first four
  pixels: List<Position>,          // list these pixels' colors, in place of the corners and center
  color: Bool,                     // draw the previews in 24-bit color
  max_steps: StepLimit = 100_000,  // how many steps each pixel may take
}
  where if crop is some(part) { part.fits(size) }, "--crop isn't inside the picture",
    if crop is some(part) { pixels.all(position => part.contains(position)) },
    "--pixel is outside the crop",
    pixels.all(position => size.area().contains(position)), "--pixel is outside the picture",
    (crop else size.area()).pixel_count() <= max_pixels,
    "won't draw more than 67,108,864 pixels (8192x8192): use --crop to draw fewer"

Options is cli.Cli {
  file as "FILE",
  size as "-s --size WxH",
  crop as "--crop X,Y,WxH",
  block as "-b --block WxH",
  show as "--show",
  pixels as "-p --pixel X,Y"
}

const pixels_stopped: u8 = 1
const bad_input: u8 = 2
const output_lost: u8 = 3

fn main() -> u8 {
  // The report is of the picture that `render`'s claims describe, for this source and these
  // options. It's the ordinary run, whichever sections are shown.
  claim before write_report(options, source, drawn, surveyed, _) {
    any compiler.compile(compiled) returned code {
      any picture.render(run, settings) returned rendered {
        compiled == source
          and identical(run, code)
          and identical(rendered, drawn)
          and settings.size == options.size
          and settings.crop == options.crop
          and settings.block == options.block
          and settings.max_steps == options.max_steps
          and settings.run == runs.ordinary
          and (surveyed is not none) == options.needs_survey()
          and if surveyed is some(found) { found.is_of(code, settings) }
      }
    }
  }

  // No run, shifted or not, draws more pixels than the limit.
  claim before picture.render(_, settings) {
    settings.view().width * settings.view().height <= 67_108_864
  }

  // Apart from --help, the command succeeds only if it wrote the report and no pixel stopped.
  claim if result == 0 { cli.report called or write_report returned _ }
  claim if result == 0 {
    every write_report(_, _, drawn, surveyed, _) returned _ { not has_error(drawn, surveyed) }
  }

  // Once the report is written, the exit code says just whether a pixel stopped.
  claim every write_report(_, _, drawn, surveyed, _) returned _ {
    not io.with_stdout returned _
      or result == if has_error(drawn, surveyed) { pixels_stopped } else { 0 }
  }

  options = cli.read<Options>("lockstep") catch e { return cli.report(e) }
  bytes = io.reader_or_stdin(options.file.path()).read_all() catch e {
    return complain(bad_input, "{e}")
  }

  source = decoding.decode(bytes) catch e { return refuse(e) }
  code = compiler.compile(source) catch e { return refuse(e) }
  settings = options.settings()
  drawn = picture.render(code, settings)
  surveyed = if options.needs_survey() { survey.of(code, settings, drawn) } else { none }
  io.with_stdout(add => write_report(options, source, drawn, surveyed, add)) catch e {
    return complain(output_lost, "the output is incomplete: {e.text()}")
  }

  var errors = faults.summarize(drawn)
  if surveyed is some(found) { errors.append(faults.summarize_shifted(found)) }
  for message in errors { _ = complain(pixels_stopped, message) }
  if errors.is_empty() { 0 } else { pixels_stopped }
}

spec fn has_error(drawn: Picture, surveyed: Survey?) -> Bool {
  drawn.has_stopped_pixel() or (surveyed is some(found) and found.has_shifted_error())
}

// A section that's printed by itself has no heading, so that it can be piped.
fn write_report(
  options: Options,
  source: Str,
  drawn: Picture,
  surveyed: Survey?,
  add: fn([u8]) fails io.Error,
) {
  sections = if options.show.is_empty() { default_sections } else { options.show }
  for index, section in sections {
    if index > 0 { add("\n") }
    if sections.size > 1 { add("{heading(section, options)}\n") }
    match section {
      :preview => add(preview.draw(drawn.rows, options.color, cell => cell.state))
      :waste => add(waste.map(drawn))
      :lines => add(waste.by_line(drawn.work, source))
      :colors => add(values.sample(drawn, options.sampled_pixels()))
      :values => for row in 0..drawn.rows.size { add(values.of_row(drawn, row)) }
      :shimmer => {
        found = surveyed else panic("this section needs a survey")
        add(shimmer.map(found))
        add(shimmer.by_line(found, source))
      }
      :smooth => {
        found = surveyed else panic("this section needs a survey")
        add(preview.draw(found.rows, options.color, pixel => pixel.smooth_state()))
      }
    }
  }
}

fn heading(section: Section, options: Options) -> Text {
  match section {
    :preview => match options.crop {
      some(crop) =>
        "Preview, {crop.width}x{crop.height} pixels at {crop.corner()} of {options.size}"
      none => "Preview, {options.size} pixels"
    }
    :waste => "Work wasted by branching, in {options.block} blocks"
    :colors => "Colors"
    :lines => "Idle share of each line"
    :values => "Every pixel's x, y, red, green and blue"
    :shimmer => "Shimmer"
    :smooth => "Smooth preview"
  }
}

fn Options.settings(self) -> Settings {
  Settings { size: @size, block: @block, max_steps: @max_steps, crop: @crop }
}

fn Options.needs_survey(self) -> Bool { @show.has(:shimmer) or @show.has(:smooth) }

fn Options.sampled_pixels(self) -> List<Position> {
  if @pixels.is_empty() { values.landmarks(@settings().view()) } else { @pixels }
}

fn refuse(mistake: Mistake) -> u8 {
  complain(bad_input, "line {mistake.line}: {mistake.message}")
}

fn complain(exit_code: u8, message: Str) -> u8 {
  io.report(exit_code, "lockstep: {system.unquoted_line(message)}")
}
