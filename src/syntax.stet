// The part of Python's syntax that can be rebuilt. `node` columns name classes of Python's ast.
import ./code { Constant }

pub type Expr =
  | constant(Constant)
  | name(Text)
  | attribute(owner: Expr, Text)
  | subscript(owner: Expr, index: Expr)
  | slice(start: Expr?, stop: Expr?, step: Expr?)
  | unary(Unary, Expr)
  | binary(Expr, Operator, Expr)
  | logic(Logic, List<Expr>)
  | compare(Expr, List<Link>)
  | conditional(test: Expr, then: Expr, otherwise: Expr)
  | call(callee: Expr, List<Expr>, List<Keyword>)
  | starred(Expr)
  | display(Container, List<Expr>)
  | dictionary(List<Entry>)
  | f_string(parts: List<Expr>)
  | formatted(Expr, conversion: u8?, format: Expr?)  // A field of an f-string.
  | walrus(Text, Expr)
  | suspend(Suspension, Expr?)
  | lambda(Parameters, body: Expr)
  | comprehension(Comprehension, elements: List<Expr>, List<Clause>)
  | postponed(annotation: Text)  // Kept as text, under `from __future__ import annotations`.
  | on_new_line(Expr)  // Where lines break changes some of the instructions that Python emits.

pub data Link { comparison: Comparison, operand: Expr }

// These two stand for `**value` if they have no name or key.
pub data Keyword { name: Text?, value: Expr }
pub data Entry { key: Expr?, value: Expr }

pub data Clause { target: Expr, source: Expr, filter: Expr?, is_async: Bool }

pub data Parameter {
  name: Text,
  annotation: Expr? = none,
  default: Expr? = none,
  starts_line: Bool = false,
}

pub data Parameters {
  positional: List<Parameter> = [],
  positional_only_count: Size = 0,
  extra_positional: Parameter? = none,
  keyword_only: List<Parameter> = [],
  extra_keywords: Parameter? = none,
} where positional_only_count <= positional.size

pub type Statement =
  | evaluate(Expr)
  | assign(targets: List<Expr>, Expr)
  | augment(target: Expr, Operator, Expr)
  | annotate(target: Expr, annotation: Expr, value: Expr?)
  | delete(Expr)
  | return_value(Expr?)
  | raise(Expr?, cause: Expr?)
  | assertion(test: Expr, message: Expr?)
  | import_modules(List<Alias>)
  | import_from(module: Text?, List<Alias>, level: Int)
  | declare(Scope, List<Text>)
  | bare(Word)
  | branch(test: Expr, then: List<Statement>, otherwise: List<Statement>)
  | while_loop(test: Expr, body: List<Statement>, otherwise: List<Statement>)
  | for_loop(
    target: Expr,
    source: Expr,
    body: List<Statement>,
    otherwise: List<Statement>,
    is_async: Bool,
  )
  | try_block(
    body: List<Statement>,
    List<Handler>,
    otherwise: List<Statement>,
    final: List<Statement>,
  )
  | with_block(List<WithItem>, body: List<Statement>, is_async: Bool)
  | define(Definition)
  | same_line  // Puts the next statement on the line before it, after a colon or a semicolon.

// The blocks directly inside a statement. A definition's body isn't part of it.
pub fn Statement.blocks(self) -> List<[Statement]> {
  match self {
    :branch(_, body, otherwise)
      | :while_loop(_, body, otherwise)
      | :for_loop(_, _, body, otherwise, _) => [body, otherwise]
    :try_block(body, handlers, otherwise, final) =>
      handlers.map(handler => handler.body[..]) + [body[..], otherwise[..], final[..]]
    :with_block(_, body, _) => [body]
    else => []
  }
}

pub data Handler { caught: Expr?, name: Text?, body: List<Statement> }
pub data WithItem { manager: Expr, target: Expr? = none }

pub data Alias { name: Text, bound_as: Text? = none }

// A `def` or `class` statement without its body, which is kept apart under the code object's id.
pub data Definition { id: Size, name: Text, form: Form, decorators: List<Expr> = [] }

pub type Form =
  | function(Parameters, returns: Expr?, is_async: Bool)
  | class(bases: List<Expr>, List<Keyword>)

// The statements of a module, a class or a function, and the comment that's printed above it.
pub data Body { comment: List<Text> = [], statements: List<Statement> = [] }

pub table Operator | symbol: Str | node: Str {
  add              | "+"         | "Add"
  subtract         | "-"         | "Sub"
  multiply         | "*"         | "Mult"
  matrix_multiply  | "@"         | "MatMult"
  divide           | "/"         | "Div"
  floor_divide     | "//"        | "FloorDiv"
  remainder        | "%"         | "Mod"
  power            | "**"        | "Pow"
  shift_left       | "<<"        | "LShift"
  shift_right      | ">>"        | "RShift"
  bit_and          | "&"         | "BitAnd"
  bit_or           | "|"         | "BitOr"
  bit_xor          | "^"         | "BitXor"
}

pub table Comparison | symbol: Str | node: Str {
  less               | "<"         | "Lt"
  at_most            | "<="        | "LtE"
  equal              | "=="        | "Eq"
  unequal            | "!="        | "NotEq"
  greater            | ">"         | "Gt"
  at_least           | ">="        | "GtE"
  same               | "is"        | "Is"
  not_same           | "is not"    | "IsNot"
  inside             | "in"        | "In"
  not_inside         | "not in"    | "NotIn"
}

pub table Unary | node: Str {
  plus          | "UAdd"
  minus         | "USub"
  invert        | "Invert"
  negate        | "Not"
}

pub table Logic | node: Str {
  both          | "And"
  either        | "Or"
}

pub table Container | node: Str {
  tuple             | "Tuple"
  list              | "List"
  set               | "Set"
}

pub table Suspension | node: Str {
  give               | "Yield"
  delegate           | "YieldFrom"
  wait               | "Await"
}

pub table Scope | node: Str {
  global        | "Global"
  nonlocal      | "Nonlocal"
}

pub table Word  | node: Str {
  pass          | "Pass"
  break_loop    | "Break"
  continue_loop | "Continue"
}

pub table Comprehension | code_name: Str | node: Str {
  list                  | "<listcomp>"   | "ListComp"
  set                   | "<setcomp>"    | "SetComp"
  dictionary            | "<dictcomp>"   | "DictComp"
  generator             | "<genexpr>"    | "GeneratorExp"
}
