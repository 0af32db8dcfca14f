// Counts the work that's done on each line of the source.
import ./layout

// `steps` counts instructions that a block ran. At each of them, every pixel of that block adds one
// to either `working` or `idle`.
pub data Work { steps: Int = 0, working: Int = 0, idle: Int = 0 }

// One step of one block.
pub spec data Entry { line: Int, working: Int, idle: Int }

pub type Tally { lines: List<Work>, pub readonly entries: ProofOnly<[Entry]> }
  claim every line: Int {
    adds_up(@lines.get(line) else Work {}, @entries.filter(entry => entry.line == line))
  }
  claim @lines.sum(work => work.steps) == @entries.size
  claim @lines.sum(work => work.working) == @entries.sum(entry => entry.working)
  claim @lines.sum(work => work.idle) == @entries.sum(entry => entry.idle)

pub spec fn adds_up(work: Work, entries: [Entry]) -> Bool {
  work.steps == entries.size
    and work.working == entries.sum(entry => entry.working)
    and work.idle == entries.sum(entry => entry.idle)
}

pub fn Tally.new() -> Tally {
  claim result.entries.is_empty()

  Tally { lines: [], entries: proof_only([]) }
}

pub fn Tally.record(edit self, line: Int, working: Size, idle: Size) {
  proved require layout.is_line(line)

  claim never panics except [count_is_full]
  claim @entries == old @entries + [Entry { line, working, idle }]

  @lines.grow_to(line + 1, Work {})
  edit work = @lines[line]
  work.steps = add(work.steps, 1)
  work.working = add(work.working, working)
  work.idle = add(work.idle, idle)
  @entries = proof_only(@entries + [Entry { line, working, idle }])
}

pub fn add(count: Int, more: Int) -> Int { count.checked_add(more) else count_is_full() }

// This is the only panic that's left in running a texture, and would take centuries to reach.
pub fn count_is_full() -> never { panic("a count of steps has passed 2^63") }

pub fn Tally.on_line(self, line: Int) -> Work {
  claim adds_up(result, @entries.filter(entry => entry.line == line))

  @lines.get(line) else Work {}
}

pub fn Tally.total(self) -> Work {
  claim adds_up(result, @entries)

  Work {
    steps: @lines.sum(work => work.steps),
    working: @lines.sum(work => work.working),
    idle: @lines.sum(work => work.idle),
  }
}
