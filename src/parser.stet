// Reads tokens into a syntax tree, by recursive descent.
import ./arithmetic { Operation }
import ./syntax { Arm, Body, Expression, Function, Parameter, Statement, StatementForm }
import ./tokens { Mistake, Token }

type Parser { tokens: List<Token>, at: Size = 0 }

const products: List<Operation> = [:multiply, :divide, :remainder]
const sums: List<Operation> = [:add, :subtract]
const comparisons: List<Operation> = [:less, :at_most, :greater, :at_least, :equal, :unequal]
const updates: List<Operation> = [:add, :subtract, :multiply, :divide]

pub fn parse(source: Str) -> List<Function> {
  var parser = Parser { tokens: tokens.split(source) }, functions = List<Function>()
  while parser.next().kind is not :end {
    function = parser.function() catch TooDeep(_) {
      fail Mistake { line: parser.next().line, message: "this is nested too deeply" }
    }

    functions.push(function)
  }

  functions
}

fn Parser.function(edit self) -> Function {
  line = @next().line
  @skip("fn")
  name = @name()
  @skip("(")
  var parameters = List<Parameter>()
  while not @eat(")") {
    parameters.push(Parameter { name: @name(), type_name: if @eat(":") { @name() } else { none } })
    @skip_separator()
  }

  Function { name, line, parameters, body: @body() }
}

fn Parser.body(edit self) -> Body {
  max_depth syntax.max_nesting

  @skip("\{")
  var statements = List<Statement>()
  loop {
    line = @next().line
    if @eat("}") { return Body { statements, end_line: line } }
    if not @eat(";") { statements.push(Statement { line, form: @statement(line) }) }
  }
}

fn Parser.statement(edit self, line: Int) -> StatementForm {
  if @eat("if") { return @branch(line) }
  if @eat("while") { return :while_loop(@expression(), @body()) }
  if @eat("for") { return @for_loop() }
  if @eat("break") { return :break_loop }
  if @eat("continue") { return :continue_loop }
  if @eat("return") { return :return_value(@expression()) }
  if @eat("let") { return @declaration() }
  if @next().kind is :name { return @assignment(line) }
  fail @unexpected("a statement or `}`")
}

fn Parser.branch(edit self, first_line: Int) -> StatementForm {
  var arms = List<Arm>(), line = first_line
  loop {
    arms.push(Arm { line, condition: @expression(), body: @body() })
    if not @eat("else") { return :branch(arms, none) }
    line = @next().line
    if not @eat("if") { return :branch(arms, @body()) }
  }
}

fn Parser.for_loop(edit self) -> StatementForm {
  counter = @name()
  @skip("in")
  from = @expression()
  @skip("..")
  :for_loop(counter, from, @expression(), @body())
}

fn Parser.declaration(edit self) -> StatementForm {
  name = @name()
  @skip("=")
  :declare(name, @expression())
}

// `x += e` is read as `x = x + e`.
fn Parser.assignment(edit self, line: Int) -> StatementForm {
  name = @name()
  for operation in updates {
    if not @eat("{operation.spelling}=") { continue }
    variable = Expression { line, form: :variable(name) }
    return :assign(name, Expression { line, form: :arithmetic(operation, variable, @expression()) })
  }

  @skip("=")
  :assign(name, @expression())
}

// Each of the functions from here to `primary` reads operators that bind tighter than the last's.
fn Parser.expression(edit self) -> Expression {
  var left = @conjunction()
  while @eat("or") {
    left = Expression { line: @last_line(), form: :either(left, @conjunction()) }
  }

  left
}

fn Parser.conjunction(edit self) -> Expression {
  var left = @negation()
  while @eat("and") {
    left = Expression { line: @last_line(), form: :both(left, @negation()) }
  }

  left
}

fn Parser.negation(edit self) -> Expression {
  max_depth syntax.max_nesting

  if @eat("not") {
    return Expression { line: @last_line(), form: :opposite(@negation()) }
  }

  @comparison()
}

fn Parser.comparison(edit self) -> Expression {
  var left = @sum()
  while @eat_operator(comparisons) is some(operation) {
    left = Expression { line: @last_line(), form: :comparison(operation, left, @sum()) }
  }

  left
}

fn Parser.sum(edit self) -> Expression {
  var left = @product()
  while @eat_operator(sums) is some(operation) {
    left = Expression { line: @last_line(), form: :arithmetic(operation, left, @product()) }
  }

  left
}

fn Parser.product(edit self) -> Expression {
  var left = @signed()
  while @eat_operator(products) is some(operation) {
    left = Expression { line: @last_line(), form: :arithmetic(operation, left, @signed()) }
  }

  left
}

fn Parser.signed(edit self) -> Expression {
  max_depth syntax.max_nesting

  if @eat("-") {
    return Expression { line: @last_line(), form: :negative(@signed()) }
  }

  var whole = @primary()
  while @eat(".") {
    whole = Expression { line: @last_line(), form: :component(whole, @name()) }
  }

  whole
}

fn Parser.primary(edit self) -> Expression {
  line = @next().line
  if @next().kind is :number(number) {
    @at += 1
    return Expression { line, form: :number(number) }
  }

  if @eat("true") { return Expression { line, form: :boolean(true) } }
  if @eat("false") { return Expression { line, form: :boolean(false) } }
  if @eat("(") {
    inner = @expression()
    @skip(")")
    return inner
  }

  if @next().kind is not :name { fail @unexpected("a value") }
  name = @name()
  if not @eat("(") { return Expression { line, form: :variable(name) } }

  var arguments = List<Expression>()
  while not @eat(")") {
    arguments.push(@expression())
    @skip_separator()
  }

  Expression { line, form: :call(name, arguments) }
}

fn Parser.next(self) -> read Token { @tokens[@at] }
fn Parser.last_line(self) -> Int { @tokens[@at - 1].line }

fn Parser.eat(edit self, symbol: Str) -> Bool {
  if @next().text != symbol { return false }
  @at += 1
  true
}

fn Parser.eat_operator(edit self, choices: [Operation]) -> Operation? {
  for operation in choices {
    if @eat(operation.spelling) { return operation }
  }

  none
}

fn Parser.skip(edit self, symbol: Str) {
  if not @eat(symbol) { fail @unexpected("`{symbol}`") }
}

// Skips the comma after an item in parentheses. The last item doesn't need one.
fn Parser.skip_separator(edit self) {
  if not @eat(",") and @next().text != ")" { fail @unexpected("`,` or `)`") }
}

fn Parser.name(edit self) -> Text {
  if @next().kind is not :name { fail @unexpected("a name") }
  @at += 1
  @tokens[@at - 1].text
}

fn Parser.unexpected(self, wanted: Str) -> Mistake {
  found = if @next().kind is :end { "the end of the file" } else { "`{@next().text}`" }
  Mistake { line: @next().line, message: "expected {wanted}, but found {found}" }
}
