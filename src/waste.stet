// Shows where branching left pixels idle: in the picture, and in the source.
import unicode
import ./outside
import ./picture { Picture }
import ./preview
import ./tally { Tally, Work }

const marks = ".:-=+*#%@"
const bar_width = 20

// One character for each pixel, by how many steps it sat out. Only a pixel that sat out none is
// blank.
pub fn map(drawn: Picture) -> Text {
  var most = 0
  for row in drawn.rows {
    for cell in row { most = max(most, cell.idle_steps) }
  }

  preview.framed(drawn.rows, cell => mark(cell.idle_steps, most)) + legend(drawn, most)
}

fn legend(drawn: Picture, most: Int) -> Text {
  if drawn.work.total().idle == 0 { return "No pixel was ever idle.\n" }

  var text = ""
  if most > 0 {
    text.add("Blank is never idle, and {marks} rises to {spell_idle(most)}.\n")
  }

  // The lines' numbers include these pixels, but the map has no place for them.
  if drawn.idle_steps_outside is some(steps) {
    place = outside.place(drawn.settings)
    if steps > 0 {
      text.add("Neighbors that run just {place} add {spell_idle(steps)}.\n")
    }

    if most > 0 {
      text.add("Some of the waiting may be for neighbors just {place}.\n")
    }
  }

  text
}

fn spell_idle(steps: Int) -> Text { steps.with_noun("idle step", "idle steps") }

fn mark(idle_steps: Int, most: Int) -> Text {
  if idle_steps == 0 { return " " }
  "{Char(marks[(idle_steps * marks.size).ceil_div(most) - 1])}"
}

// The source, with each line's idle share and its part of all the waste. A line that never ran has
// no numbers.
pub fn by_line(counted: Tally, source: Str) -> Text {
  total = counted.total()
  var rows: List<List<Text>> = [["line", "steps", "idle", "waste", "", "source"]]
  for index, text in source.lines() {
    work = counted.on_line(index + 1)
    numbers = if work.steps == 0 { List<Text>.filled(4, "") } else { columns(work, total) }
    rows.push(["{index + 1}"] + numbers + [text.replace("\t", "  ").trim_end()])
  }

  unicode.format_table(rows, [:right, :right, :right, :right]) + summary(total)
}

fn columns(work: Work, total: Work) -> List<Text> {
  idle_share = percent(work.idle, work.working + work.idle)
  if work.idle == 0 { return [work.steps.with_commas(), idle_share, "", ""] }

  bar = "#".repeat((work.idle * bar_width + total.idle / 2) / total.idle)
  [work.steps.with_commas(), idle_share, percent(work.idle, total.idle), bar]
}

fn summary(total: Work) -> Text {
  slots = total.working + total.idle
  "In all, {percent(total.idle, slots)} idle: {total.idle.with_commas()} of "
    + "{slots.with_commas()} pixel steps.\n"
}

fn percent(part: Int, whole: Int) -> Text { "{(100.0 * F64(part) / F64(whole)).to_fixed(1)}%" }
