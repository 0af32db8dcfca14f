// A texture as it was written, before names and types are checked.
import ./arithmetic { Operation }
import ./program { Number }

pub data Function { name: Text, line: Int, parameters: List<Parameter>, body: Body }
pub data Parameter { name: Text, type_name: Text? }

// `end_line` is the line of the closing brace.
pub data Body { statements: List<Statement>, end_line: Int }

pub data Statement { line: Int, form: StatementForm }

pub type StatementForm =
  | declare(name: Text, value: Expression)
  | assign(name: Text, value: Expression)
  | branch(arms: List<Arm>, otherwise: Body?)
  | while_loop(condition: Expression, body: Body)
  | for_loop(counter: Text, from: Expression, to: Expression, body: Body)
  | break_loop
  | continue_loop
  | return_value(Expression)

// An `if` or an `else if`.
pub data Arm { line: Int, condition: Expression, body: Body }

pub data Expression { line: Int, form: ExpressionForm }

pub type ExpressionForm =
  | number(Number)
  | boolean(Bool)
  | variable(Text)
  | negative(Expression)
  | opposite(Expression)
  | arithmetic(Operation, Expression, Expression)
  | comparison(Operation, Expression, Expression)
  | both(Expression, Expression)
  | either(Expression, Expression)
  | call(name: Text, arguments: List<Expression>)
  | component(of: Expression, name: Text)

// The parser and the compiler recurse, and this keeps them within the stack.
pub const max_nesting = 1000
