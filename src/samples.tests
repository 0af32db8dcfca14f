// Makes up textures for model.tests, each as both source text and a tree of its own.
import random

pub table Operator | spelling: Str {
  plus             | "+"
  minus            | "-"
  times            | "*"
  over             | "/"
}

pub type Builtin = sqrt | floor | min | dx | dy | fwidth

pub type Term =
  | constant(Int)
  | variable(Text)
  | arithmetic(Operator, Term, Term)
  | builtin(Builtin, List<Term>)
  | helper(Text, List<Term>)

pub type Test = less(Term, Term) | both(Test, Test) | either(Test, Test) | opposite(Test)

pub type Form =
  | declare(Text, Term)
  | set(Text, Term)
  | branch(List<Arm>, otherwise: Body?)
  | repeat(counter: Text, from: Term, limit: Term, Body)
  | repeat_while(Test, Body)
  | leave_loop
  | next_pass
  | give(Term)

pub data Line { number: Int, form: Form }
pub data Arm { line: Int, condition: Test, body: Body }
pub data Body { lines: List<Line>, end_line: Int }

// Every function takes u and v, has the variables a and b, and ends by returning a. `texture` first
// rounds u and v to small whole numbers, so that ties and divisions by zero are common.
pub data Sample { source: Text, helpers: Map<Text, Body>, texture: Body, has_comparison: Bool }

type Author {
  rng: random.Rng,
  compares: Bool,
  helpers: Map<Text, Body> = Map(),
  readable: List<Text> = ["u", "v", "a", "b"],  // and the counters of the loops that are open
  lines: List<Text> = [],
}

pub fn make_up(seed: u32, compares: Bool) -> Sample {
  var author = Author { rng: random.new(seed), compares }
  for (name, depth) in [("f", 1), ("g", 2)] {
    helper = author.function(name, depth)
    author.helpers[name] = helper
  }

  texture = author.function("texture", depth: 3)
  source = author.lines.join("\n")
  has_comparison = ["dx(", "dy(", "fwidth("].any(call => source.contains(call))
  Sample { source, helpers: author.helpers, texture, has_comparison }
}

fn Author.function(edit self, name: Str, depth: Int) -> Body {
  @lines.push("fn {name}(u, v) \{")
  var lines = List<Line>()
  if name == "texture" {
    for (variable, cells) in [("u", 8), ("v", 4)] {
      scaled = Term.arithmetic(:times, :variable(variable), :constant(cells))
      lines.push(@set(variable, :builtin(:floor, [scaled])))
    }
  }

  lines.push(@declare("a", :variable("u")))
  lines.push(@declare("b", :variable("v")))
  lines.append(@statements(depth, in_loop: false))
  lines.push(@give(:variable("a")))
  @close(lines)
}

fn Author.statements(edit self, depth: Int, in_loop: Bool) -> List<Line> {
  var lines = List<Line>()
  for _ in 0..@rng.between(1, 2 + depth) { lines.append(@statement(depth, in_loop)) }
  lines
}

fn Author.statement(edit self, depth: Int, in_loop: Bool) -> List<Line> {
  match @rng.below(if depth > 0 { 16 } else { 8 }) {
    0 if in_loop => [@write("break", :leave_loop)]
    1 if in_loop => [@write("continue", :next_pass)]
    2 if depth < 2 => [@give(@term(1))]
    3 | 4 => [@set("b", :variable("a"))]
    8..=12 => [@branch(depth, in_loop)]
    13 | 14 => [@repeat(depth)]
    15 => @repeat_while(depth)
    else => [@set(if @rng.chance(0.5) { "a" } else { "b" }, @term(2))]
  }
}

fn Author.branch(edit self, depth: Int, in_loop: Bool) -> Line {
  var arms = List<Arm>()
  while arms.is_empty() or (arms.size < 3 and @rng.chance(0.3)) {
    condition = @test(1)
    line = @open("{if arms.is_empty() { "if" } else { "else if" }} {spell_test(condition)}")
    arms.push(Arm { line, condition, body: @close(@statements(depth - 1, in_loop)) })
  }

  number = arms[0].line
  if @rng.chance(0.5) { return Line { number, form: :branch(arms, none) } }
  _ = @open("else")
  Line { number, form: :branch(arms, @close(@statements(depth - 1, in_loop))) }
}

// Both kinds of loop make at most three passes.
fn Author.repeat(edit self, depth: Int) -> Line {
  counter = "i{@lines.size}"
  from = Term.constant(@rng.below(2))
  limit = Term.builtin(:min, [@term(1), :constant(3)])
  number = @open("for {counter} in {spell(from)}..{spell(limit)}")
  Line { number, form: :repeat(counter, from, limit, @close(@loop_statements(counter, depth))) }
}

fn Author.repeat_while(edit self, depth: Int) -> List<Line> {
  counter = "n{@lines.size}"
  start = @declare(counter, :constant(0))
  condition = Test.both(:less(:variable(counter), :constant(3)), @test(1))
  number = @open("while {spell_test(condition)}")
  count = @set(counter, :arithmetic(:plus, :variable(counter), :constant(1)))
  body = @close([count] + @loop_statements(counter, depth))
  [start, Line { number, form: :repeat_while(condition, body) }]
}

fn Author.loop_statements(edit self, counter: Str, depth: Int) -> List<Line> {
  @readable.push(counter)
  lines = @statements(depth - 1, in_loop: true)
  _ = @readable.pop()
  lines
}

fn Author.declare(edit self, name: Str, term: Term) -> Line {
  @write("let {name} = {spell(term)}", :declare(name, term))
}

fn Author.set(edit self, name: Str, term: Term) -> Line {
  @write("{name} = {spell(term)}", :set(name, term))
}

fn Author.give(edit self, term: Term) -> Line { @write("return {spell(term)}", :give(term)) }

fn Author.write(edit self, text: Str, form: Form) -> Line {
  @lines.push(text)
  Line { number: @lines.size, form }
}

// Writes the line that begins a body, and returns its number.
fn Author.open(edit self, text: Str) -> Int {
  @lines.push("{text} \{")
  @lines.size
}

fn Author.close(edit self, lines: [Line]) -> Body {
  @lines.push("}")
  Body { lines, end_line: @lines.size }
}

fn Author.test(edit self, depth: Int) -> Test {
  match @rng.below(6) {
    0 if depth > 0 => :both(@test(depth - 1), @test(depth - 1))
    1 if depth > 0 => :either(@test(depth - 1), @test(depth - 1))
    2 if depth > 0 => :opposite(@test(depth))
    else => :less(@term(1), @term(1))
  }
}

fn Author.term(edit self, depth: Int) -> Term {
  match if depth > 0 { @rng.below(30) } else { 29 } {
    0..=4 => :arithmetic(:minus, @term(depth - 1), @term(depth - 1))
    5..=7 => :arithmetic(:times, @term(depth - 1), @term(depth - 1))
    8 | 9 => :arithmetic(:over, @term(depth - 1), @term(depth - 1))
    10 | 11 => :builtin(:sqrt, [@term(depth - 1)])
    12 if @compares => :builtin(:dx, [@term(depth - 1)])
    13 if @compares => :builtin(:dy, [@term(depth - 1)])
    14 if @compares => :builtin(:fwidth, [@term(depth - 1)])
    15 | 16 if not @helpers.is_empty() => {
      name = @helpers.keys()[@rng.below(@helpers.size)]
      :helper(name, [@term(depth - 1), @term(depth - 1)])
    }
    _ if @rng.chance(0.25) => :constant(@rng.below(5))
    else => :variable(@readable[@rng.below(@readable.size)])
  }
}

fn spell(term: Term) -> Text {
  match term {
    :constant(number) => "{number}"
    :variable(name) => name
    :arithmetic(operator, left, right) => "({spell(left)} {operator.spelling} {spell(right)})"
    :builtin(builtin, arguments) => "{builtin.name}({arguments.map(spell).join(", ")})"
    :helper(name, arguments) => "{name}({arguments.map(spell).join(", ")})"
  }
}

fn spell_test(condition: Test) -> Text {
  match condition {
    :less(left, right) => "{spell(left)} < {spell(right)}"
    :both(left, right) => "({spell_test(left)} and {spell_test(right)})"
    :either(left, right) => "({spell_test(left)} or {spell_test(right)})"
    :opposite(inner) => "(not {spell_test(inner)})"
  }
}
