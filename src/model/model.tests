// A slow model of the spec, which the other files in this folder compare the program with. It walks
// a tree and hands a mask down to each part, so it shares neither the compiler nor the way that a
// block picks its next step.
//
// It counts steps as README.md defines them: an operation on one number, a copy or a jump. So a
// compiler that emits more or fewer has to change the model too, as it changes what a user sees.
import ../area { Area }
import ../pixel { Absence }
import ../program { Axis }
import ../samples { Body, Builtin, Line, Operator, Sample, Term, Test }
import ../settings { Settings }
import ../tally { Work }

pub type Ending =
  | color(List<F64>)
  | error(line: Int)
  | refused(line: Int, axis: Axis, absence: Absence)
  | out_of_steps(line: Int)

// An answer that's to blame if another run's is more than `allowed` away from it.
pub data Suspect { line: Int, answer: F64, allowed: F64 }

pub data Lane {
  x: Int,
  y: Int,
  ending: Ending? = none,
  own_steps: Int = 0,
  idle_steps: Int = 0,
  suspects: List<Suspect> = [],
}

// These have an item for each lane. The numbers of lanes that are off mean nothing.
type Mask = List<Bool>
type Numbers = List<F64>

// A number has one part, and a vec has three.
type Value = List<Numbers>

type Path = ahead | left_loop | next_pass | returned

// One call of a function.
type Call { is_helper: Bool, variables: Map<Text, Value>, paths: List<Path>, result: Value = [] }

pub type Model {
  helpers: Map<Text, Body>,
  max_steps: Int,
  lanes: List<Lane> = [],            // the group that's running
  pub ended: List<Lane> = [],        // the groups before it
  pub work: Map<Int, Work> = Map(),  // by line
}

// Goes through the whole picture, in groups of the size of a block, and runs the pixels that the
// crop needs.
pub fn run_model(sample: Sample, settings: Settings) -> Model {
  (size, group) = (settings.size, settings.block)
  var model = Model { helpers: sample.helpers, max_steps: settings.max_steps }

  // A texture that compares neighbors runs on whole quads, even where they stick out.
  unit = if sample.has_comparison() { 2 } else { 1 }
  (width, height) = (size.width.round_up(unit), size.height.round_up(unit))
  needed = Set.of(in_view(settings).map(((x, y)) => (x / unit, y / unit)))
  across = (F64(settings.run) + 0.5) / 17.0
  down = (F64((4 * settings.run + 10) % 17) + 0.5) / 17.0
  for top in 0..height {
    for left in 0..width {
      if left % group.width != 0 or top % group.height != 0 { continue }
      for y in top..min(top + group.height, height) {
        for x in left..min(left + group.width, width) {
          if needed.has((x / unit, y / unit)) { model.lanes.push(Lane { x, y }) }
        }
      }

      if model.lanes.is_empty() { continue }
      us = model.lanes.map(lane => (F64(lane.x) + across) / F64(size.width))
      vs = model.lanes.map(lane => (F64(lane.y) + down) / F64(size.height))
      var call = new_call([[us], [vs]], is_helper: false)
      _ = model.run(sample.texture, edit call, List.filled(us.size, true))
      model.ended.append(replace(edit model.lanes, []))
    }
  }

  model
}

pub fn in_view(settings: Settings) -> List<(Int, Int)> {
  crop = settings.crop
    else Area { left: 0, top: 0, width: settings.size.width, height: settings.size.height }
  var pixels = List<(Int, Int)>()
  for y in 0..crop.height {
    for x in 0..crop.width { pixels.push((crop.left + x, crop.top + y)) }
  }

  pixels
}

fn new_call(given: [Value], is_helper: Bool) -> Call {
  var variables = Map<Text, Value>()
  for index, value in given { variables[["u", "v", "p"][index]] = value }
  Call { is_helper, variables, paths: List.filled(given[0][0].size, Path.ahead) }
}

// Beside a vec, a number stands for itself in each part.
fn part(value: Value, index: Size) -> Numbers { value[index % value.size] }

fn narrowed(mask: Mask, keep: fn(Size) -> Bool) -> Mask {
  List.filled_by(mask.size, i => mask[i] and keep(i))
}

fn Model.switched_on(self, mask: Mask) -> Mask { narrowed(mask, i => @lanes[i].ending is none) }

// Takes one step, if any lane is on for it. `ending` says whether it ends a lane.
fn Model.step(edit self, mask: Mask, line: Int, ending: fn(Size) -> Ending?) {
  on = @switched_on(mask)
  if not on.has(true) { return }

  edit work = @work.get_or_insert(line, Work {})
  work.steps += 1
  for i, edit lane in @lanes {
    if on[i] {
      work.working += 1
      lane.own_steps += 1
      lane.ending = ending(i)
      if lane.ending is none and lane.own_steps == @max_steps { lane.ending = :out_of_steps(line) }
    } else {
      work.idle += 1
      lane.idle_steps += 1
    }
  }
}

// Takes steps that can't go wrong: copies, comparisons and jumps.
fn Model.spend(edit self, steps: Int, mask: Mask, line: Int) {
  for _ in 0..steps { @step(mask, line, _ => none) }
}

// Takes a step for each part, in order.
fn Model.compute(
  edit self,
  left: Value,
  right: Value,
  mask: Mask,
  line: Int,
  operation: fn(F64, F64) -> F64,
) -> Value {
  List.filled_by(max(left.size, right.size), index => {
    (a, b) = (part(left, index), part(right, index))
    answers = List.filled_by(mask.size, i => operation(a[i], b[i]))
    @step(mask, line, i => if answers[i].is_finite() { none } else { :error(line) })
    answers
  })
}

fn Model.suspect(edit self, answers: Value, allowed: Value, mask: Mask, line: Int) {
  on = @switched_on(mask)
  for index, numbers in answers {
    limits = part(allowed, index)
    for i, edit lane in @lanes {
      if on[i] {
        lane.suspects.push(Suspect { line, answer: numbers[i], allowed: limits[i] })
      }
    }
  }
}

fn Model.less(edit self, a: Numbers, b: Numbers, mask: Mask, line: Int) -> Mask {
  passed = narrowed(mask, i => a[i] < b[i])
  @suspect([passed.map(is_less => F64(Int(is_less)))], [List.filled(mask.size, 0.0)], mask, line)
  passed
}

// Returns the lanes that come out at the body's end.
fn Model.run(edit self, body: Body, edit call: Call, outer: Mask) -> Mask {
  var mask = copy outer
  for line in body.lines {
    if not @switched_on(mask).has(true) { break }
    @run_line(line, edit call, mask)
    mask = narrowed(mask, i => call.paths[i] is :ahead)
  }

  mask
}

fn Model.run_line(edit self, statement: Line, edit call: Call, mask: Mask) {
  line = statement.number
  match statement.form {
    :declare(name, term) => {
      call.variables[name] = @value(term, call, mask, line)
      @spend(call.variables[name].size, mask, line)
    }
    :set(name, term) => {
      value = @value(term, call, mask, line)
      @store(edit call.variables[name], value, mask, line)

      // A variable that's given any part of itself gets it by way of a copy.
      if [0, 1, 2].any(index => is_part_of(term, index, name)) { @spend(value.size, mask, line) }
    }
    :branch(arms, otherwise) => {
      var undecided = copy mask
      for index, arm in arms {
        passed = @decide(arm.condition, call, undecided, arm.line)
        leaving = @run(arm.body, edit call, passed)
        if index < arms.size - 1 or otherwise is not none { @spend(1, leaving, arm.body.end_line) }
        undecided = narrowed(undecided, i => not passed[i])
      }

      if otherwise is some(body) { _ = @run(body, edit call, undecided) }
    }
    :repeat(counter, from, limit, body) => {
      (starts, limits) = (@numbers(from, call, mask, line), @numbers(limit, call, mask, line))
      @spend(2, mask, line)  // These copy the bounds.
      var looping = copy mask, counts = copy starts
      while @switched_on(looping).has(true) {
        call.variables[counter] = [counts]
        @spend(2, looping, line)  // These compare, and jump.
        passed = @less(counts, limits, looping, line)
        looping = @run_pass(body, edit call, passed)
        @spend(2, looping, body.end_line)  // These count, and jump.
        counts = counts.map(count => count + 1.0)
      }
    }
    :repeat_while(condition, body) => {
      var looping = copy mask
      while @switched_on(looping).has(true) {
        passed = @decide(condition, call, looping, line)
        looping = @run_pass(body, edit call, passed)
        @spend(1, looping, body.end_line)
      }
    }
    :leave_loop => @jump(edit call, mask, :left_loop, line)
    :next_pass => @jump(edit call, mask, :next_pass, line)
    :give(term) => {
      value = @value(term, call, mask, line)
      if not call.is_helper {
        return @step(mask, line, i => :color(List.filled_by(3, index => part(value, index)[i])))
      }

      if call.result.is_empty() { call.result = value }
      @store(edit call.result, value, mask, line)
      @jump(edit call, mask, :returned, line)
    }
  }
}

fn is_part_of(term: Term, index: Size, variable: Str) -> Bool {
  match term {
    :variable(name) => name == variable
    :component(whole, chosen) => is_part_of(whole, chosen, variable)
    :builtin(:vec, parts) => is_part_of(parts[index], 0, variable)
    else => false
  }
}

fn Model.store(edit self, edit place: Value, value: Value, mask: Mask, line: Int) {
  for index, numbers in value { assign(edit place[index], numbers, mask) }
  @spend(value.size, mask, line)
}

fn assign<T: Plain>(edit items: List<T>, new_items: [T], mask: Mask) {
  for i, is_on in mask {
    if is_on { items[i] = new_items[i] }
  }
}

fn Model.jump(edit self, edit call: Call, mask: Mask, path: Path, line: Int) {
  @spend(1, mask, line)
  assign(edit call.paths, List.filled(mask.size, path), mask)
}

// Runs a loop's body once, and returns the lanes that are still in the loop.
fn Model.run_pass(edit self, body: Body, edit call: Call, mask: Mask) -> Mask {
  _ = @run(body, edit call, mask)
  staying = narrowed(mask, i => call.paths[i] is :ahead | :next_pass)
  in_function = narrowed(mask, i => call.paths[i] is not :returned)
  assign(edit call.paths, List.filled(mask.size, Path.ahead), in_function)
  staying
}

// Works out the test, and jumps on it.
fn Model.decide(edit self, condition: Test, call: Call, mask: Mask, line: Int) -> Mask {
  passed = @passing(condition, call, mask, line)
  @spend(1, mask, line)
  passed
}

// Returns the part of the mask for which the test is true.
fn Model.passing(edit self, condition: Test, call: Call, mask: Mask, line: Int) -> Mask {
  match condition {
    :less(left, right) => {
      (a, b) = (@numbers(left, call, mask, line), @numbers(right, call, mask, line))
      @spend(1, mask, line)
      @less(a, b, mask, line)
    }
    :both(left, right) => {
      first = @passing(left, call, mask, line)
      @spend(2, mask, line)  // These copy, and jump.
      second = @passing(right, call, first, line)
      @spend(1, first, line)
      second
    }
    :either(left, right) => {
      first = @passing(left, call, mask, line)
      @spend(3, mask, line)  // These copy, negate, and jump.
      others = narrowed(mask, i => not first[i])
      second = @passing(right, call, others, line)
      @spend(1, others, line)
      narrowed(mask, i => first[i] or second[i])
    }
    :opposite(inner) => {
      passed = @passing(inner, call, mask, line)
      @spend(1, mask, line)
      narrowed(mask, i => not passed[i])
    }
  }
}

fn Model.numbers(edit self, term: Term, call: Call, mask: Mask, line: Int) -> Numbers {
  @value(term, call, mask, line)[0]
}

fn Model.value(edit self, term: Term, call: Call, mask: Mask, line: Int) -> Value {
  match term {
    :constant(number) => [List.filled(mask.size, F64(number))]
    :variable(name) => call.variables[name]
    :arithmetic(operator, left, right) => {
      (a, b) = (@value(left, call, mask, line), @value(right, call, mask, line))
      @compute(a, b, mask, line, (x, y) => calculate(operator, x, y))
    }
    :component(whole, index) => [@value(whole, call, mask, line)[index]]
    :builtin(builtin, terms) => {
      given = terms.map(each => @value(each, call, mask, line))
      answers = @builtin(builtin, given, mask, line)
      if builtin is :floor | :fract | :sin | :step {
        @suspect(answers, [List.filled(mask.size, 0.25)], mask, line)
      } else if builtin is :remainder {
        quarters = given[1].map(numbers => numbers.map(right => right.abs() / 4.0))
        @suspect(answers, quarters, mask, line)
      }

      answers
    }
    :helper(name, terms) => {
      given = terms.map(each => @value(each, call, mask, line))
      @helper(@helpers[name], given, mask, line)
    }
  }
}

fn calculate(operator: Operator, a: F64, b: F64) -> F64 {
  match operator {
    :plus => a + b
    :minus => a - b
    :times => a * b
    :over => a / b
  }
}

// Takes floor(a / b) periods off a, and keeps what's left from 0 up to, but not including, b.
fn left_over(a: F64, b: F64) -> F64 {
  periods = (a / b).floor()
  if not ((a / b).abs() < F64(1 << 52)) { return a.floor_mod(b) }
  left = periods.mul_add(-b, a)
  if left.sign() != b.sign() { 0.0 } else if left == b { b.nextafter(0.0) } else { left }
}

fn Model.builtin(edit self, builtin: Builtin, given: [Value], mask: Mask, line: Int) -> Value {
  a = given[0]
  match builtin {
    :sqrt => @compute(a, a, mask, line, (x, _) => x.sqrt())
    :floor => @compute(a, a, mask, line, (x, _) => x.floor())
    :fract => @compute(a, a, mask, line, (x, _) => left_over(x, 1.0))
    :sin => @compute(a, a, mask, line, (x, _) => x.sin_full_range())
    :step => @compute(a, given[1], mask, line, (edge, x) => if x < edge { 0.0 } else { 1.0 })
    :remainder => @compute(a, given[1], mask, line, (x, y) => left_over(x, y))
    :min => @compute(a, given[1], mask, line, (x, y) => min(x, y))
    :dx => a.map(numbers => @differences(numbers, :across, mask, line))
    :dy => a.map(numbers => @differences(numbers, :down, mask, line))
    :fwidth => {
      across = @builtin(:dx, given, mask, line)
      @spend(a.size, mask, line)
      down = @builtin(:dy, given, mask, line)
      @spend(a.size, mask, line)
      @compute(across, down, mask, line, (x, y) => x.abs() + y.abs())
    }
    :vec => given.map(value => value[0])
    :dot => {
      products = @compute(a, given[1], mask, line, (x, y) => x * y)
      first_two = @compute([products[0]], [products[1]], mask, line, (x, y) => x + y)
      @compute(first_two, [products[2]], mask, line, (x, y) => x + y)
    }
    :length => @builtin(:sqrt, [@builtin(:dot, [a, a], mask, line)], mask, line)
    :normalize => @compute(a, @builtin(:length, given, mask, line), mask, line, (x, y) => x / y)
  }
}

fn Model.helper(edit self, body: Body, given: [Value], mask: Mask, line: Int) -> Value {
  @spend(given.sum(value => value.size) + 1, mask, line)  // These copy the arguments, and jump.
  var call = new_call(given, is_helper: true)
  _ = @run(body, edit call, mask)
  @spend(1, mask, body.end_line)

  // If no lane got as far as a `return`, any value will do.
  if call.result.is_empty() { return given[given.size - 1] }
  @spend(call.result.size, mask, line)
  call.result
}

fn Model.differences(edit self, numbers: Numbers, axis: Axis, mask: Mask, line: Int) -> Numbers {
  var answers = copy numbers, endings = List<Ending?>()
  for i, lane in @lanes {
    neighbor = @lanes.find_where(other => (other.x, other.y) == lane.neighbor(axis))
    if neighbor is some(other) { answers[i] = numbers[max(i, other)] - numbers[min(i, other)] }
    endings.push(match @absence(neighbor, mask) {
      some(absence) => :refused(line, axis, absence)
      none => if answers[i].is_finite() { none } else { :error(line) }
    })
  }

  @step(mask, line, i => endings[i])
  answers
}

pub fn Lane.neighbor(self, axis: Axis) -> (Int, Int) {
  if axis is :across { (@x ^ 1, @y) } else { (@x, @y ^ 1) }
}

fn Model.absence(self, neighbor: Size?, mask: Mask) -> Absence? {
  other = neighbor else return :in_another_block
  match @lanes[other].ending {
    some(:color(_)) => :has_returned
    some(:error(line) | :refused(line, _, _) | :out_of_steps(line)) => :stopped_at(line)
    none => if mask[other] { none } else { :on_another_path }
  }
}

pub fn Model.shown(self, settings: Settings) -> List<Lane> {
  pixels = in_view(settings)
  @ended.filter(lane => pixels.has((lane.x, lane.y)))
}

// Returns, for each pixel in view, its lane in each of the 17 runs.
pub fn run_all(sample: Sample, settings: Settings) -> List<List<Lane>> {
  pictures =
    List.filled_by(17, run => run_model(sample, Settings { ..settings, run }).shown(settings))
  List.filled_by(pictures[0].size, index => pictures.map(lanes => lanes[index]))
}

pub fn Lane.clamped(self) -> List<F64>? {
  some(:color(levels)) = @ending else return none
  levels.map(level => min(max(level, 0.0), 1.0))
}

// The line to blame, for one pixel's lanes in two runs.
pub fn first_jump(ordinary: Lane, shifted: Lane) -> Int? {
  for index, own in ordinary.suspects {
    if (own.answer - shifted.suspects[index].answer).abs() > own.allowed { return own.line }
  }

  none
}

// The lines under the waste map.
pub fn Model.legend(self, settings: Settings) -> List<Text> {
  shown = @shown(settings)
  most = shown.map(lane => lane.idle_steps).max() else panic("a view has pixels")
  idle_outside = @ended.sum(lane => lane.idle_steps) - shown.sum(lane => lane.idle_steps)
  (longest, added) = (spell_steps(most), spell_steps(idle_outside))

  var legend = List<Text>()
  if most == 0 and idle_outside == 0 { legend.push("No pixel was ever idle.") }
  if most > 0 {
    legend.push("Blank is never idle, and .:-=+*#%@ rises to {longest}.")
  }

  if idle_outside > 0 {
    legend.push("Neighbors that run just {beyond(settings)} add {added}.")
  }

  if most > 0 and @ended.size > shown.size {
    legend.push("Some of the waiting may be for neighbors just {beyond(settings)}.")
  }

  legend
}

fn spell_steps(count: Int) -> Text { count.with_noun("idle step", "idle steps") }

// What a lane is told, if it missed its neighbor.
pub fn Lane.complaint(self, settings: Settings) -> Text? {
  some(:refused(line, axis, absence)) = @ending else return none
  place = if in_view(settings).has(@neighbor(axis)) { "" } else { " {beyond(settings)}" }
  reason = match absence {
    :in_another_block => "in another block (give --block even sides)"
    :on_another_path => "switched off on another path"
    :has_returned => "switched off because it has returned"
    :stopped_at(other) => "switched off because it stopped at line {other}"
  }

  "line {line}: {axis.function} needs a neighbor{place} that is {reason}"
}

fn beyond(settings: Settings) -> Str {
  if settings.crop is none { "outside the picture" } else { "outside the crop" }
}
