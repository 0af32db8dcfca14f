// The `lockstep` command: reads a texture, runs it, and prints the report.
import cli
import io
import system
import ./compiler
import ./picture { Extent, Settings, StepLimit }
import ./preview

// Runs a texture on blocks of pixels in lockstep, and shows the work that its branches waste.
data Options {
  file: cli.FileOrDash,                             // the texture, or - for standard input
  size: Extent = Extent { width: 64, height: 32 },  // the picture's size in pixels
  block: Extent = Extent { width: 8, height: 4 },   // the pixels that run together
  max_steps: StepLimit = 100_000,                   // stop a pixel that takes more steps than this
}

Options is cli.Cli {
  file as "FILE", size as "-s --size WxH", block as "-b --block WxH"
}

const bad_input: u8 = 2
const output_lost: u8 = 3

fn main() -> u8 {
  options = cli.read<Options>("lockstep") catch e { return cli.report(e) }
  bytes = io.reader_or_stdin(options.file.path()).read_all() catch e {
    return complain(bad_input, "{e}")
  }

  source = bytes.utf8() else return complain(bad_input, "the texture isn't UTF-8 text")
  code = compiler.compile(source) catch e {
    return complain(bad_input, "line {e.line}: {e.message}")
  }

  settings = Settings { size: options.size, block: options.block, max_steps: options.max_steps }
  drawn = picture.render(code, settings)
  io.with_stdout(print => print(preview.draw(drawn))) catch e {
    return complain(output_lost, "the output is incomplete: {e.text()}")
  }

  0
}

fn complain(exit_code: u8, message: Str) -> u8 {
  io.report(exit_code, "lockstep: {system.unquoted_line(message)}")
}
