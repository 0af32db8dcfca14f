// Makes up textures for the tests, each as both source text and a tree of its own.
import random

pub table Operator | spelling: Str {
  plus             | "+"
  minus            | "-"
  times            | "*"
  over             | "/"
}

pub type Builtin =
  | sqrt
  | floor
  | min
  | dx
  | dy
  | fwidth
  | vec
  | dot
  | length
  | normalize
  | fract
  | sin
  | step
  | remainder

pub type Term =
  | constant(Int)
  | variable(Text)
  | arithmetic(Operator, Term, Term)
  | component(Term, Size)
  | builtin(Builtin, List<Term>)
  | helper(Text, List<Term>)

pub type Test = less(Term, Term) | both(Test, Test) | either(Test, Test) | opposite(Test)

pub type Form =
  | declare(Text, Term)
  | set(Text, Term)
  | branch(List<Arm>, otherwise: Body?)
  | repeat(counter: Text, from: Term, limit: Term, Body)
  | repeat_while(Test, Body)
  | leave_loop
  | next_pass
  | give(Term)

pub data Line { number: Int, form: Form }
pub data Arm { line: Int, condition: Test, body: Body }
pub data Body { lines: List<Line>, end_line: Int }

// Every function has the numbers u, v, a and b, and the vec p. `f` takes u and v and returns a
// number, and `g` takes p too and returns a vec. `texture` may return either. It first rounds u and
// v to small whole numbers, so that ties and divisions by zero are common. A `wavy` texture only
// scales them, so that it varies within a pixel, and it also uses `fract`, `sin`, `step` and `%`.
pub data Sample { source: Text, helpers: Map<Text, Body>, texture: Body }

type Author {
  rng: random.Rng,
  compares: Bool,
  wavy: Bool,
  function_name: Text = "",
  helpers: Map<Text, Body> = Map(),
  readable: List<Text> = ["u", "v", "a", "b"],  // and the counters of the loops that are open
  lines: List<Text> = [],
}

pub fn make_up(seed: u32, compares: Bool, wavy: Bool = false) -> Sample {
  var author = Author { rng: random.new(seed), compares, wavy }
  for (name, depth) in [("f", 1), ("g", 2)] {
    helper = author.function(name, depth)
    author.helpers[name] = helper
  }

  texture = author.function("texture", depth: 3)
  Sample { source: author.lines.join("\n"), helpers: author.helpers, texture }
}

// Leaves out the helpers that are never called, and whatever follows a line that always leaves.
pub fn Sample.has_comparison(self) -> Bool { @body_compares(@texture) }

fn Sample.body_compares(self, body: Body) -> Bool {
  for line in body.lines {
    if @form_compares(line.form) { return true }
    if always_leaves(line.form) { break }
  }

  false
}

fn always_leaves(form: Form) -> Bool {
  match form {
    :leave_loop | :next_pass | :give(_) => true
    :branch(arms, some(otherwise)) => (arms.map(arm => arm.body) + [otherwise]).all(
      body => body.lines.any(line => always_leaves(line.form))
    )
    else => false
  }
}

fn Sample.form_compares(self, form: Form) -> Bool {
  match form {
    :declare(_, term) | :set(_, term) | :give(term) => @term_compares(term)
    :branch(arms, otherwise) => arms.any(
      arm => @test_compares(arm.condition) or @body_compares(arm.body)
    ) or (otherwise is some(body) and @body_compares(body))
    :repeat(_, from, limit, body) =>
      @term_compares(from) or @term_compares(limit) or @body_compares(body)
    :repeat_while(condition, body) => @test_compares(condition) or @body_compares(body)
    :leave_loop | :next_pass => false
  }
}

fn Sample.test_compares(self, condition: Test) -> Bool {
  match condition {
    :less(left, right) => @term_compares(left) or @term_compares(right)
    :both(left, right) | :either(left, right) => @test_compares(left) or @test_compares(right)
    :opposite(inner) => @test_compares(inner)
  }
}

fn Sample.term_compares(self, term: Term) -> Bool {
  match term {
    :constant(_) | :variable(_) => false
    :arithmetic(_, left, right) => @term_compares(left) or @term_compares(right)
    :component(whole, _) => @term_compares(whole)
    :builtin(:dx | :dy | :fwidth, _) => true
    :builtin(_, terms) => terms.any(each => @term_compares(each))
    :helper(name, terms) =>
      terms.any(each => @term_compares(each)) or @body_compares(@helpers[name])
  }
}

fn Author.function(edit self, name: Str, depth: Int) -> Body {
  @function_name = name
  _ = @open("fn {name}(u, v{if name == "g" { ", p: vec" } else { "" }})")
  var lines = List<Line>()
  if name == "texture" {
    for (variable, cells) in [("u", 8), ("v", 4)] {
      scaled = Term.arithmetic(:times, :variable(variable), :constant(cells))
      lines.push(@set(variable, if @wavy { scaled } else { :builtin(:floor, [scaled]) }))
    }
  }

  lines.push(@declare("a", :variable("u")))
  lines.push(@declare("b", :variable("v")))
  if name != "g" {
    lines.push(@declare("p", :builtin(:vec, [:variable("v"), :constant(2), :variable("u")])))
  }

  lines.append(@statements(depth, in_loop: false))
  a = Term.variable("a")
  lines.push(@give(if name == "f" { a } else { :arithmetic(:plus, :variable("p"), a) }))
  @close(lines)
}

fn Author.statements(edit self, depth: Int, in_loop: Bool) -> List<Line> {
  var lines = List<Line>()
  for _ in 0..@rng.between(1, 2 + depth) { lines.append(@statement(depth, in_loop)) }
  lines
}

fn Author.statement(edit self, depth: Int, in_loop: Bool) -> List<Line> {
  match @rng.below(if depth > 0 { 16 } else { 8 }) {
    0 if in_loop => [@write("break", :leave_loop)]
    1 if in_loop => [@write("continue", :next_pass)]
    2 if depth < 2 => {
      gives_vec = @function_name == "g" or (@function_name == "texture" and @rng.chance(0.5))
      [@give(if gives_vec { @vec_term(1) } else { @term(1) })]
    }
    3 => [@set("b", :variable("a"))]
    4 | 5 => [@set("p", @vec_term(2))]
    8..=12 => [@branch(depth, in_loop)]
    13 | 14 => [@repeat(depth)]
    15 => @repeat_while(depth)
    else => [@set(if @rng.chance(0.5) { "a" } else { "b" }, @term(2))]
  }
}

fn Author.branch(edit self, depth: Int, in_loop: Bool) -> Line {
  var arms = List<Arm>()
  while arms.is_empty() or (arms.size < 3 and @rng.chance(0.3)) {
    condition = @test(1)
    line = @open("{if arms.is_empty() { "if" } else { "else if" }} {spell_test(condition)}")
    arms.push(Arm { line, condition, body: @close(@statements(depth - 1, in_loop)) })
  }

  number = arms[0].line
  if @rng.chance(0.5) { return Line { number, form: :branch(arms, none) } }
  _ = @open("else")
  Line { number, form: :branch(arms, @close(@statements(depth - 1, in_loop))) }
}

// Both kinds of loop make at most three passes.
fn Author.repeat(edit self, depth: Int) -> Line {
  counter = "i{@lines.size}"
  from = Term.constant(@rng.below(2))
  limit = Term.builtin(:min, [@term(1), :constant(3)])
  number = @open("for {counter} in {spell(from)}..{spell(limit)}")
  Line { number, form: :repeat(counter, from, limit, @close(@loop_statements(counter, depth))) }
}

fn Author.repeat_while(edit self, depth: Int) -> List<Line> {
  counter = "n{@lines.size}"
  start = @declare(counter, :constant(0))
  condition = Test.both(:less(:variable(counter), :constant(3)), @test(1))
  number = @open("while {spell_test(condition)}")
  count = @set(counter, :arithmetic(:plus, :variable(counter), :constant(1)))
  body = @close([count] + @loop_statements(counter, depth))
  [start, Line { number, form: :repeat_while(condition, body) }]
}

fn Author.loop_statements(edit self, counter: Str, depth: Int) -> List<Line> {
  @readable.push(counter)
  lines = @statements(depth - 1, in_loop: true)
  _ = @readable.pop()
  lines
}

fn Author.declare(edit self, name: Str, term: Term) -> Line {
  @write("let {name} = {spell(term)}", :declare(name, term))
}

fn Author.set(edit self, name: Str, term: Term) -> Line {
  @write("{name} = {spell(term)}", :set(name, term))
}

fn Author.give(edit self, term: Term) -> Line { @write("return {spell(term)}", :give(term)) }

fn Author.write(edit self, text: Str, form: Form) -> Line {
  @lines.push(text)
  Line { number: @lines.size, form }
}

// Writes the line that begins a body, and returns its number.
fn Author.open(edit self, text: Str) -> Int {
  @lines.push("{text} \{")
  @lines.size
}

fn Author.close(edit self, lines: [Line]) -> Body {
  @lines.push("}")
  Body { lines, end_line: @lines.size }
}

fn Author.test(edit self, depth: Int) -> Test {
  match @rng.below(6) {
    0 if depth > 0 => :both(@test(depth - 1), @test(depth - 1))
    1 if depth > 0 => :either(@test(depth - 1), @test(depth - 1))
    2 if depth > 0 => :opposite(@test(depth))
    else => :less(@term(1), @term(1))
  }
}

fn Author.term(edit self, depth: Int) -> Term {
  match if depth > 0 { @rng.below(30) } else { 29 } {
    0..=4 => :arithmetic(:minus, @term(depth - 1), @term(depth - 1))
    5..=7 => :arithmetic(:times, @term(depth - 1), @term(depth - 1))
    8 | 9 => :arithmetic(:over, @term(depth - 1), @term(depth - 1))
    10 | 11 => :builtin(:sqrt, [@term(depth - 1)])
    12 if @compares => :builtin(:dx, [@term(depth - 1)])
    13 if @compares => :builtin(:dy, [@term(depth - 1)])
    14 if @compares => :builtin(:fwidth, [@term(depth - 1)])
    15 | 16 if @helpers.has("f") => :helper("f", [@term(depth - 1), @term(depth - 1)])
    17 => :component(@vec_term(depth), @rng.below(3))
    18 => :builtin(:dot, [@vec_term(depth - 1), @vec_term(depth - 1)])
    19 => :builtin(:length, [@vec_term(depth - 1)])
    20..=22 if @wavy => :builtin([Builtin.floor, :fract, :sin][@rng.below(3)], [@term(depth - 1)])
    23 if @wavy => :builtin(:step, [@term(depth - 1), @term(depth - 1)])
    24 | 25 if @wavy => :builtin(:remainder, [@term(depth - 1), @term(depth - 1)])
    _ if @rng.chance(0.15) => :component(:variable("p"), @rng.below(3))
    _ if @rng.chance(0.25) => :constant(@rng.below(5))
    else => :variable(@readable[@rng.below(@readable.size)])
  }
}

fn Author.vec_term(edit self, depth: Int) -> Term {
  operator = Operator.all[@rng.below(Operator.all.size)]
  match if depth > 0 { @rng.below(20) } else { 19 } {
    0 | 1 => :arithmetic(operator, @vec_term(depth - 1), @vec_term(depth - 1))
    2 => :arithmetic(operator, @vec_term(depth - 1), @term(depth - 1))
    3 => :arithmetic(operator, @term(depth - 1), @vec_term(depth - 1))
    4 => :builtin(:min, [@term(depth - 1), @vec_term(depth - 1)])
    5 => :builtin(:sqrt, [@vec_term(depth - 1)])
    6 => :builtin(:normalize, [@vec_term(depth - 1)])
    7 if @compares => :builtin([Builtin.dx, :dy, :fwidth][@rng.below(3)], [@vec_term(depth - 1)])
    8..=11 if @helpers.has("g") =>
      :helper("g", [@term(depth - 1), @term(depth - 1), @vec_term(depth - 1)])
    12 if @wavy => :builtin(:fract, [@vec_term(depth - 1)])
    13 if @wavy => :builtin(:remainder, [@term(depth - 1), @vec_term(depth - 1)])
    _ if @rng.chance(0.5) => :variable("p")
    else => :builtin(:vec, List.filled_by(3, _ => @term(depth - 1)))
  }
}

fn spell(term: Term) -> Text {
  match term {
    :constant(number) => "{number}"
    :variable(name) => name
    :arithmetic(operator, left, right) => "({spell(left)} {operator.spelling} {spell(right)})"
    :component(whole, index) => "{spell(whole)}.{Char("xyz"[index])}"
    :builtin(:remainder, sides) => "({spell(sides[0])} % {spell(sides[1])})"
    :builtin(builtin, arguments) => "{builtin.name}({arguments.map(spell).join(", ")})"
    :helper(name, arguments) => "{name}({arguments.map(spell).join(", ")})"
  }
}

fn spell_test(condition: Test) -> Text {
  match condition {
    :less(left, right) => "{spell(left)} < {spell(right)}"
    :both(left, right) => "({spell_test(left)} and {spell_test(right)})"
    :either(left, right) => "({spell_test(left)} or {spell_test(right)})"
    :opposite(inner) => "(not {spell_test(inner)})"
  }
}
