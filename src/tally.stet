// Counts the work that's done on each line of the source.

// `steps` counts instructions that a block ran. At each of them, every pixel of that block adds one
// to either `working` or `idle`.
pub data Work { steps: Int = 0, working: Int = 0, idle: Int = 0 }

pub type Tally { lines: List<Work> }

pub fn Tally.new() -> Tally { Tally { lines: [] } }

pub fn Tally.record(edit self, line: Int, working: Size, idle: Size) {
  @lines.grow_to(line + 1, Work {})
  edit work = @lines[line]
  work.steps += 1
  work.working += working
  work.idle += idle
}

pub fn Tally.on_line(self, line: Int) -> Work { @lines.get(line) else Work {} }

pub fn Tally.total(self) -> Work {
  Work {
    steps: @lines.sum(work => work.steps),
    working: @lines.sum(work => work.working),
    idle: @lines.sum(work => work.idle),
  }
}
