// Compares the program with a slow model of the spec. The model walks a tree and hands a mask down
// to each part, so it shares neither the compiler nor the way that a block picks its next step.
import ./compiler
import ./picture { Extent, Picture, Settings }
import ./pixel { State }
import ./samples { Line, Sample, Term, Test }
import ./tally { Work }

type Ending = color(F64) | error(line: Int) | refused(line: Int)
type Path = ahead | left_loop | next_pass | returned(F64)

// One pixel's part in one call of a function.
type Lane { variables: List<F64>, path: Path = :ahead }

type Model {
  helper: List<Line>,
  positions: List<(Int, Int)>,
  endings: Map<(Int, Int), Ending> = Map(),
  probes: Map<Int, Work> = Map(),  // by line
}

// Runs the whole picture in groups of this size.
fn run_model(sample: Sample, group: Extent) -> Model {
  var model = Model { helper: sample.helper, positions: [] }
  for top in 0..samples.height {
    for left in 0..samples.width {
      if left % group.width != 0 or top % group.height != 0 { continue }
      model.positions.clear()
      for y in top..min(top + group.height, samples.height) {
        for x in left..min(left + group.width, samples.width) { model.positions.push((x, y)) }
      }

      xs = model.positions.map(at => F64(at.0))
      ys = model.positions.map(at => F64(at.1))
      colors = model.call(sample.texture, xs, ys, List.filled(xs.size, true))
      for i, color in colors {
        _ = model.endings.get_or_insert(model.positions[i], :color(color))
      }
    }
  }

  model
}

fn Model.is_on(self, mask: [Bool], i: Size) -> Bool { mask[i] and not @endings.has(@positions[i]) }

fn narrowed(mask: [Bool], keep: fn(Size) -> Bool) -> List<Bool> {
  List.filled_by(mask.size, i => mask[i] and keep(i))
}

fn Model.call(edit self, body: [Line], us: [F64], vs: [F64], mask: [Bool]) -> List<F64> {
  var lanes = List.filled_by(us.size, i => Lane { variables: [us[i], vs[i], us[i], vs[i]] })
  @run(body, edit lanes, mask)
  lanes.map(lane => if lane.path is :returned(value) { value } else { lane.variables[2] })
}

fn Model.run(edit self, body: [Line], edit lanes: List<Lane>, outer: [Bool]) {
  for line in body {
    mask = narrowed(outer, i => @is_on(outer, i) and lanes[i].path is :ahead)
    if not mask.has(true) { return }
    match line.form {
      :set(variable, term) => for i, value in @values(term, lanes, mask, line.number) {
        if mask[i] { lanes[i].variables[variable] = value }
      }
      :probe => {
        edit work = @probes.get_or_insert(line.number, Work {})
        work.steps += 1
        for i, is_on in mask {
          if is_on { lanes[i].variables[3] = lanes[i].variables[2] }
          if is_on { work.working += 1 } else { work.idle += 1 }
        }
      }
      :branch(condition, first, second) => {
        passed = @passing(condition, lanes, mask, line.number)
        @run(first, edit lanes, passed)
        @run(second, edit lanes, narrowed(mask, i => not passed[i]))
      }
      :repeat(term, inner) => {
        times = @values(term, lanes, mask, line.number)
        var looping = copy mask
        for pass in 0..3 {
          looping = @run_pass(inner, edit lanes, narrowed(looping, i => F64(pass) < times[i]))
        }
      }
      :repeat_while(condition, inner) => {
        var looping = copy mask
        for _ in 0..3 {
          passed = @passing(condition, lanes, looping, line.number)
          looping = @run_pass(inner, edit lanes, passed)
        }
      }
      :leave_loop => send(edit lanes, mask, _ => :left_loop)
      :next_pass => send(edit lanes, mask, _ => :next_pass)
      :give(term) => {
        values = @values(term, lanes, mask, line.number)
        send(edit lanes, mask, i => :returned(values[i]))
      }
    }
  }
}

fn send(edit lanes: List<Lane>, mask: [Bool], path: fn(Size) -> Path) {
  for i, is_on in mask {
    if is_on { lanes[i].path = path(i) }
  }
}

// Runs a loop's body once, and returns the pixels that are still in the loop.
fn Model.run_pass(edit self, body: [Line], edit lanes: List<Lane>, mask: [Bool]) -> List<Bool> {
  @run(body, edit lanes, mask)
  staying = narrowed(mask, i => lanes[i].path is :ahead | :next_pass)
  send(edit lanes, narrowed(mask, i => lanes[i].path is not :returned(_)), _ => :ahead)
  staying
}

// Returns the part of the mask for which the test is true.
fn Model.passing(edit self, condition: Test, lanes: [Lane], mask: [Bool], line: Int) -> List<Bool> {
  match condition {
    :less(left, right) => {
      (a, b) = (@values(left, lanes, mask, line), @values(right, lanes, mask, line))
      narrowed(mask, i => a[i] < b[i])
    }
    :both(left, right) => {
      first = @passing(left, lanes, mask, line)
      @passing(right, lanes, first, line)
    }
    :either(left, right) => {
      first = @passing(left, lanes, mask, line)
      second = @passing(right, lanes, narrowed(mask, i => not first[i]), line)
      narrowed(mask, i => first[i] or second[i])
    }
  }
}

// The values of pixels that are off mean nothing.
fn Model.values(edit self, term: Term, lanes: [Lane], mask: [Bool], line: Int) -> List<F64> {
  values: List<F64> = match term {
    :constant(number) => List.filled(lanes.size, F64(number))
    :variable(index) => lanes.map(lane => lane.variables[index])
    :root(inner) => @values(inner, lanes, mask, line).map(value => value.sqrt())
    :dx(inner) => @differences(@values(inner, lanes, mask, line), (1, 0), mask, line)
    :dy(inner) => @differences(@values(inner, lanes, mask, line), (0, 1), mask, line)
    :difference(left, right)
        | :product(left, right)
        | :quotient(left, right)
        | :helper(left, right) => {
      (a, b) = (@values(left, lanes, mask, line), @values(right, lanes, mask, line))
      match term {
        :difference(_, _) => List.filled_by(a.size, i => a[i] - b[i])
        :product(_, _) => List.filled_by(a.size, i => a[i] * b[i])
        :quotient(_, _) => List.filled_by(a.size, i => a[i] / b[i])
        else => @call(@helper, a, b, mask)
      }
    }
  }

  for i, value in values {
    if @is_on(mask, i) and not value.is_finite() { @endings[@positions[i]] = :error(line) }
  }

  values
}

fn Model.differences(
  edit self,
  values: [F64],
  flip: (Int, Int),
  mask: [Bool],
  line: Int,
) -> List<F64> {
  on = narrowed(mask, i => @is_on(mask, i))
  List.filled_by(values.size, i => {
    (x, y) = @positions[i]
    if @positions.find((x ^ flip.0, y ^ flip.1)) is some(other) and on[other] {
      return values[max(i, other)] - values[min(i, other)]
    }

    if on[i] { @endings[(x, y)] = :refused(line) }
    0.0
  })
}

fn draw(sample: Sample, block: Extent) -> Picture {
  size = Extent { width: samples.width, height: samples.height }
  picture.render(compiler.compile(sample.source), Settings { size, block, max_steps: 1_000_000 })
}

fn ending_of(state: State) -> Ending? {
  match state {
    :finished(color) => :color(color.red)
    :stopped(fault) if fault.cause is :no_answer(_, _, _) => :error(fault.line)
    :stopped(fault) if fault.cause is :no_neighbor(_, _) => :refused(fault.line)
    else => none
  }
}

fn expect_endings(drawn: Picture, model: Model) {
  expect model.endings.size == samples.width * samples.height
  for (x, y), ending in model.endings { expect ending_of(drawn.rows[y][x].state) == ending }
}

type BlockSide = Int where 1 <= it <= 9
type Quads = Int where 1 <= it <= 5

test "without comparisons, each pixel ends as it does alone" (
  seed: u32,
  width: BlockSide,
  height: BlockSide,
) {
  sample = samples.make_up(seed, compares: false)
  expect_endings(
    draw(sample, Extent { width, height }),
    run_model(sample, Extent { width: 1, height: 1 }),
  )
}

test "with comparisons, any even block ends as its quads do alone" (
  seed: u32,
  across: Quads,
  down: Quads,
) {
  sample = samples.make_up(seed, compares: true)
  drawn = draw(sample, Extent { width: 2 * across, height: 2 * down })
  expect_endings(drawn, run_model(sample, Extent { width: 2, height: 2 }))
}

test "a line's working and idle pixels are those of the model's mask" (
  seed: u32,
  compares: Bool,
  width: BlockSide,
  height: BlockSide,
) {
  sample = samples.make_up(seed, compares)
  block = Extent { width, height }
  (drawn, model) = (draw(sample, block), run_model(sample, block))
  expect_endings(drawn, model)
  for index, text in sample.source.lines() {
    if text.ends_with("# probe") {
      expect drawn.work.on_line(index + 1) == (model.probes.get(index + 1) else Work {})
    }
  }

  // The map and the lines tell of the same waste, and the block size changes only the waste.
  expect drawn.rows.sum(row => row.sum(cell => cell.idle_steps)) == drawn.work.total().idle
  if not compares {
    alone = draw(sample, Extent { width: 1, height: 1 }).work.total()
    expect alone.idle == 0 and alone.working == drawn.work.total().working
  }
}

// Without this, the tests above could pass on textures that all end at their first line.
test "the made-up textures reach every ending, and their pixels part" {
  var colors = 0, errors = 0, refusals = 0, parted = 0
  for seed in 0..40 {
    model = run_model(samples.make_up(u32(seed), compares: true), Extent { width: 2, height: 2 })
    colors += Int(model.endings.any((_, ending) => ending is :color(_)))
    errors += Int(model.endings.any((_, ending) => ending is :error(_)))
    refusals += Int(model.endings.any((_, ending) => ending is :refused(_)))
    parted += Int(model.probes.any((_, work) => work.idle > 0))
  }

  expect colors >= 30 and errors >= 10 and refusals >= 5 and parted >= 15
}
