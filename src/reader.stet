// Reads a code object's steps as Python statements, by following what they'd do to the stack.
// What it returns is only a proposal, until it has been compiled and compared.
part values, displays, branches, statements, blocks, loops, handlers, comprehensions, definitions
part bodies

import ./annotated
import ./code { Code, Constant, children }
import ./condition { Condition }
import ./constant_order
import ./endings
import ./passes
import ./scopes
import ./sources { Sources }
import ./steps { Computation, Index, Op, Place, Step, Try }
import ./syntax {
  Alias, Clause, Comprehension, Container, Definition, Entry, Expr, Form, Handler, Keyword, Link,
  Logic, Parameter, Parameters, Statement, WithItem,
}
import ./widths

// No source was found for the instruction at this offset.
pub data Stuck { offset: Size }

pub fn read_body(codes: [Code], id: Size) -> List<Statement> {
  var reader = Reader.new(codes, id)
  statements = reader.block(0, reader.whole_body())
  reader.completed(statements)
}

// Returns the simple statements that can be read from a body, whatever lies between them.
pub fn salvage(codes: [Code], id: Size) -> List<Statement> {
  var reader = Reader.new(codes, id), statements = List<Statement>(), at = 0
  while at < reader.steps.size {
    // This has the offset of the step after it, so getting stuck on it would skip that too.
    while reader.op(at) is some(:begin_try(_)) { at += 1 }
    (statement, end) = reader.simple_statement(reader.run(at)) catch Stuck(stuck) {
      at = max(at + 1, reader.steps.partition_point(step => Size(step.offset) <= stuck.offset))
      continue
    }

    statements.push(statement)
    at = end
  }

  statements
}

type Reader {
  codes: [Code],
  id: Size,
  steps: List<Step<Index>>,
  sources: Sources,
  has_annotations: Bool,
  returns_values: Bool,
  inline_bodies: Map<Size, Expr> = Map(),
  line_break: Size?,            // The branch whose operand has to start a line.
  percent_start: Size? = none,  // The statement that has to begin with a `%` format.
  branching_values: Map<Size, Value?> = Map(),
}

fn Reader.new(codes: [Code], id: Size) -> Reader {
  code = codes[id]
  var steps = passes.steps_of(codes, id), line_break: Size? = none
  if code.kind() is :comprehension {
    line_break = filter_on_new_line(steps)
    steps = with_filters_forward(steps)
  }

  var reader = Reader {
    codes,
    id,
    sources: Sources.new(steps, step => step.op.target()),
    has_annotations: annotated.has_any(code),
    returns_values: returns_values(steps),
    line_break,
    steps,
  }

  for child in children(codes, id) {
    if not codes[child].is_inline() { continue }

    // If this can't be read, the reader gets stuck where it's used.
    var inner = Reader.new(codes, child)
    body = inner.inline_body() catch Stuck(_) { continue }
    reader.inline_bodies[child] = body
  }

  reader
}

// Says whether a body ever returns anything but None.
fn returns_values(steps: [Step<Index>]) -> Bool {
  for at, step in steps {
    if step.op is :return_value
        and steps.get(at - 1)?.op is not some(:compute(:load(:constant(:nothing)))) {
      return true
    }
  }

  false
}

fn Reader.inline_body(edit self) -> Expr {
  if @code().kind() is :lambda { @lambda_body() } else { @comprehension_body() }
}

fn Reader.code(self) -> read Code { @codes[@id] }

fn Reader.op(self, at: Int) -> read Op<Index>? { @steps.get(at)?.op }

// After the last step there's only the implicit return, which has the last instruction.
fn Reader.stuck(self, at: Int) -> Stuck {
  if @steps.get(at) is some(step) { return Stuck { offset: Size(step.offset) } }
  Stuck { offset: @code().instructions.last()?.offset else 0 }
}

// The stack after some steps, and the first step that wasn't taken.
data Run { stack: Stack, end: Size }

// Starts with an empty stack, and takes steps for as long as they only compute values.
fn Reader.run(edit self, start: Size) -> Run {
  var stack = Stack {}, at = start

  // Where an earlier step jumps in, the values so far are one arm of a larger expression.
  while at == start or not @sources.is_entered(at, start) {
    match copy @op(at) {
      some(:compute(computation)) if operand_count(computation) <= stack.items.size => {
        @compute(edit stack, computation) catch Misfit(_) { fail @stuck(at) }
        if @percent_start == start and computation is :join(_) { stack.use_percent() }
        at += 1
      }
      some(:branch(_, _, _)) => {
        some(:value(first)) = stack.items.last() else break
        value = @branching_value(first, at) else break
        _ = stack.items.pop()
        stack.push(value.expr)
        at = value.end
      }
      else => break
    }
  }

  Run { stack, end: at }
}
