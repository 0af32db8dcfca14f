// Makes up textures for model.tests, each as both source text and a tree of its own.
import random

pub type Term =
  | constant(Int)
  | variable(Size)
  | difference(Term, Term)
  | product(Term, Term)
  | quotient(Term, Term)
  | root(Term)
  | dx(Term)
  | dy(Term)
  | helper(Term, Term)

pub type Test = less(Term, Term) | both(Test, Test) | either(Test, Test)

pub type Form =
  | set(Size, Term)
  | probe  // `b = a`, which takes one step and can't fail
  | branch(Test, List<Line>, List<Line>)
  | repeat(times: Term, List<Line>)  // at most three times
  | repeat_while(Test, List<Line>)   // at most three times
  | leave_loop
  | next_pass
  | give(Term)

pub data Line { number: Int, form: Form }

// Both functions have the variables u, v, a and b, and end by returning a. In `texture`, u and v
// start as the column and row of a pixel in a picture of this size.
pub data Sample { source: Text, helper: List<Line>, texture: List<Line> }

pub const width = 8
pub const height = 4

const names: List<Text> = ["u", "v", "a", "b"]

type Author { rng: random.Rng, compares: Bool, may_call: Bool = false, lines: List<Text> = [] }

pub fn make_up(seed: u32, compares: Bool) -> Sample {
  var author = Author { rng: random.new(seed), compares }
  author.lines.push(`fn f(u, v) { let a = u let b = v`)
  helper = author.body(2, in_loop: false)
  author.lines.push(`return a }`)
  author.may_call = true
  author.lines.push(
    "fn texture(u, v) \{ u = floor(u * {width}) v = floor(v * {height}) let a = u let b = v"
  )
  texture = author.body(3, in_loop: false)
  author.lines.push(`return a }`)
  Sample { source: author.lines.join("\n"), helper, texture }
}

fn Author.body(edit self, depth: Int, in_loop: Bool) -> List<Line> {
  var body = List<Line>()
  for _ in 0..@rng.between(1, 2 + depth) {
    number = @lines.size + 1
    body.push(Line { number, form: @form(number, depth, in_loop) })
  }

  body
}

fn Author.form(edit self, number: Int, depth: Int, in_loop: Bool) -> Form {
  match @rng.below(if depth > 0 { 16 } else { 8 }) {
    0 if in_loop => @written("break", :leave_loop)
    1 if in_loop => @written("continue", :next_pass)
    2 if depth < 2 => {
      term = @term(1)
      @written("return {spell(term)}", :give(term))
    }
    3..=5 => @written("b = a  # probe", :probe)
    8..=12 => {
      condition = @test(1)
      @lines.push("if {spell_test(condition)} \{")
      first = @body(depth - 1, in_loop)
      @lines.push(`} else {`)
      second = if @rng.chance(0.5) { @body(depth - 1, in_loop) } else { List<Line>() }
      @written("}", :branch(condition, first, second))
    }
    13 | 14 => {
      times = @term(1)
      @lines.push("for i{number} in 0..min({spell(times)}, 3) \{")
      body = @body(depth - 1, in_loop: true)
      @written("}", :repeat(times, body))
    }
    15 => {
      condition = @test(1)
      count = "n{number}"
      @lines.push("let {count} = 0 while {count} < 3 and {spell_test(condition)} \{ {count} += 1")
      body = @body(depth - 1, in_loop: true)
      @written("}", :repeat_while(condition, body))
    }
    else => {
      (variable, term) = (@rng.between(2, 3), @term(2))
      @written("{names[variable]} = {spell(term)}", :set(variable, term))
    }
  }
}

fn Author.written(edit self, text: Str, form: Form) -> Form {
  @lines.push(text)
  form
}

fn Author.test(edit self, depth: Int) -> Test {
  match @rng.below(4) {
    0 if depth > 0 => :both(@test(depth - 1), @test(depth - 1))
    1 if depth > 0 => :either(@test(depth - 1), @test(depth - 1))
    else => :less(@term(1), @term(1))
  }
}

fn Author.term(edit self, depth: Int) -> Term {
  match if depth > 0 { @rng.below(30) } else { 29 } {
    0..=4 => :difference(@term(depth - 1), @term(depth - 1))
    5..=7 => :product(@term(depth - 1), @term(depth - 1))
    8 | 9 => :quotient(@term(depth - 1), @term(depth - 1))
    10 | 11 => :root(@term(depth - 1))
    12 if @compares => :dx(@term(depth - 1))
    13 if @compares => :dy(@term(depth - 1))
    14 | 15 if @may_call => :helper(@term(depth - 1), @term(depth - 1))
    else => if @rng.chance(0.25) { :constant(@rng.below(5)) } else { :variable(@rng.below(4)) }
  }
}

fn spell(term: Term) -> Text {
  match term {
    :constant(number) => "{number}"
    :variable(index) => names[index]
    :difference(left, right) => "({spell(left)} - {spell(right)})"
    :product(left, right) => "({spell(left)} * {spell(right)})"
    :quotient(left, right) => "({spell(left)} / {spell(right)})"
    :root(inner) => "sqrt({spell(inner)})"
    :dx(inner) => "dx({spell(inner)})"
    :dy(inner) => "dy({spell(inner)})"
    :helper(left, right) => "f({spell(left)}, {spell(right)})"
  }
}

fn spell_test(condition: Test) -> Text {
  match condition {
    :less(left, right) => "{spell(left)} < {spell(right)}"
    :both(left, right) => "({spell_test(left)} and {spell_test(right)})"
    :either(left, right) => "({spell_test(left)} or {spell_test(right)})"
  }
}
