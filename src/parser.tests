fn statements(source: Str) -> List<Statement> { parse("fn f() \{ {source} }")[0].body.statements }

fn reads_as(expression: Str, grouped: Str) -> Bool {
  statements("return {expression}") == statements("return {grouped}")
}

test reads_as {
  "a + b * c", "a + (b * c)" => true
  "a + b * c", "(a + b) * c" => false
  "a - b - c", "(a - b) - c" => true
  "a / b % c", "(a / b) % c" => true
  "-p.x * 2", "(-(p.x)) * 2" => true
  "a or not b < c + 1 and d", "a or ((not (b < (c + 1))) and d)" => true
  "f(a, b,)", "f(a, b)"      => true
}

expect statements("x *= a + b; y = 1") == statements("x = x * (a + b) y = 1")

test "each arm of a branch, and each closing brace, keeps its line" {
  [Statement { line: 1, form: :branch(arms, some(otherwise)) }] =
    statements("if a \{\n} else if b \{\n} else \{\nbreak\n}") else panic("expected a branch")

  expect arms.map(arm => (arm.line, arm.body.end_line)) == [(1, 2), (2, 3)]
  expect otherwise == Body { statements: [Statement { line: 4, form: :break_loop }], end_line: 5 }
}

expect parse("fn f(a, p: vec) \{}")[0].parameters
  == [Parameter { name: "a", type_name: none }, Parameter { name: "p", type_name: "vec" }]

fn mistake(source: Str) -> Text {
  _ = parse(source) catch e { return "{e.line}: {e.message}" }
  "none"
}

test mistake {
  "let x = 1"                  => "1: expected `fn`, but found `let`"
  "fn f() \{\nlet if = 1 }"    => "2: expected a name, but found `if`"
  "fn f() \{ return 1 +\n}"    => "2: expected a value, but found `}`"
  "fn f() \{ return g(1 2) }"  => "1: expected `,` or `)`, but found `2`"
  "fn f() \{ for i in 8 \{} }" => "1: expected `..`, but found `\{`"
  "fn f() \{\nreturn 1\n"      => "2: expected a statement or `}`, but found the end of the file"
}

test "deep nesting is a mistake and not a crash" {
  opening = each("(", "-", "not ", "f(", "1 if a \{ return ")
  expect mistake("fn f() \{ return {opening.repeat(5000)}") == "1: this is nested too deeply"
}
