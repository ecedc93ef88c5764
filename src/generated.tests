// Tests on programs that nobody wrote.
import random { Rng }
import ./accept { Status }
import ./code
import ./helpers
import ./python { Python }
import ./rebuild

fn expression(edit rng: Rng, depth: Int) -> Text {
  if depth == 0 or rng.below(3) == 0 { return ["a", "b", "c", "x"][rng.below(4)] }

  (first, second) = (expression(edit rng, depth - 1), expression(edit rng, depth - 1))
  match rng.below(9) {
    0 => "({first} and {second})"
    1 => "({first} or {second})"
    2 => "(not {first})"
    3 => "({first} if {expression(edit rng, depth - 1)} else {second})"
    4 => "({first} < {second})"
    5 => "({first} in {second})"
    6 => "({first}{[" is ", " is not ", "\nis ", " is not\n"][rng.below(4)]}None)"
    7 => "[i for i in {first} if {second}]"
    else => "g({first}, k={second})"
  }
}

// Only an `if` with no `else` leaves early, so there's no dead code, which can't be recovered.
fn block(edit rng: Rng, depth: Int, indent: Str, is_in_loop: Bool) -> Text {
  var text = ""
  inner = "{indent} "
  for _ in 0..=rng.below(2) {
    value = expression(edit rng, 2)
    match rng.below(if depth == 0 { 2 } else { 6 }) {
      0 => text.add("{indent}x = {value}\n")
      1 => text.add("{indent}g()\n")
      2 => {
        exits = ["g()", "return", "return x", "break", "continue"]
        text.add("{indent}if {value}:\n{block(edit rng, depth - 1, inner, is_in_loop)}")
        text.add("{inner}{exits[rng.below(if is_in_loop { 5 } else { 3 })]}\n")
      }
      3 => {
        text.add("{indent}if {value}:\n{block(edit rng, depth - 1, inner, is_in_loop)}")
        text.add("{indent}else:\n{block(edit rng, depth - 1, inner, is_in_loop)}")
      }
      4 => text.add("{indent}while {value}:\n{block(edit rng, depth - 1, inner, true)}")
      else => text.add("{indent}for x in {value}:\n{block(edit rng, depth - 1, inner, true)}")
    }
  }

  text
}

test "any mix of expressions, branches and loops is verified" (seed: u32) {
  var rng = random.new(seed)
  output = helpers.rebuilt("def f(a, b, c):\n{block(edit rng, 3, " ", false)}")
  expect output.contains("# VERIFIED: module")
}

// The clauses of a statement that has blocks.
const compound_statements: List<List<Text>> = [
  ["if a"],
  ["if a", "else"],
  ["for x in a"],
  ["while a"],
  ["async for x in a", "else"],
  ["with a"],
  ["with a as x, b"],
  ["async with a as (x, y)"],
  ["try", "except"],
  ["try", "except E as e", "except (F, G)", "else"],
  ["try", "finally"],
  ["try", "except E", "finally"],
  ["try", "except E as e", "except", "else", "finally"],
]

// Each call to `mark` has a number of its own. Only an `if` leaves early, so there's no dead code.
fn guarded_block(
  edit rng: Rng,
  depth: Int,
  indent: Str,
  is_in_loop: Bool,
  edit marks: Int,
) -> Text {
  var text = ""
  for _ in 0..=rng.below(2) {
    match rng.below(if depth == 0 { 2 } else { 5 }) {
      0 => {
        text.add("{indent}{["", "await ", "x = "][rng.below(3)]}mark({marks})\n")
        marks += 1
      }
      1 => {
        exits = ["raise E", "return", "return 's'", "return x", "break", "continue"]
        text.add("{indent}if b:\n{indent} {exits[rng.below(if is_in_loop { 6 } else { 4 })]}\n")
      }
      else => for head in compound_statements[rng.below(compound_statements.size)] {
        loops = is_in_loop or head.contains("for ") or head.contains("while ")
        text.add(
          "{indent}{head}:\n{guarded_block(edit rng, depth - 1, "{indent} ", loops, edit marks)}"
        )
      }
    }
  }

  text
}

test "any mix of try, with and loops is verified, with each statement printed once" (seed: u32) {
  var rng = random.new(seed), marks = 0
  output =
    helpers.rebuilt("async def f(a, b):\n{guarded_block(edit rng, 3, " ", false, edit marks)}")
  expect output.contains("# VERIFIED: module")
  for mark in 0..marks { expect output.count("mark({mark})") == 1 }
  expect not output.contains("del e")
}

// The last loads an empty tuple, which is added after all the others.
fn constant(edit rng: Rng) -> Str {
  ["1", "2", "True", "'s'", "(1, 's')", "g(**a)"][rng.below(6)]
}

// The statements that end a function. Each may add a constant, and the compiler adds None.
fn last_statements(edit rng: Rng, depth: Int, indent: Str, forever: Str) -> Text {
  var text = ""
  for _ in 0..rng.below(3) {
    value = constant(edit rng)
    text.add(match rng.below(4) {
      0 => "{indent}while {forever}:\n{indent} if g({value}): break\n{indent}g()\n"
      1 => "{indent}if a: return {value}\n"
      else => "{indent}g({value})\n"
    })
  }

  value = constant(edit rng)
  text + match rng.below(if depth == 0 { 4 } else { 8 }) {
    0 => "{indent}pass\n"
    1 => "{indent}g({value})\n"
    2 => "{indent}return {value}\n"
    3 => "{indent}raise g({value})\n"
    else => {
      (then, otherwise) = (
        last_statements(edit rng, depth - 1, "{indent} ", forever),
        last_statements(edit rng, depth - 1, "{indent} ", forever),
      )
      "{indent}if a:\n{then}{indent}else:\n{otherwise}"
    }
  }
}

test "a function with a docstring is verified, however it ends" (seed: u32) {
  var rng = random.new(seed)
  for _ in 0..10 {
    forever = ["1", "True"][rng.below(2)]
    source = "def f(a):\n 'About.'\n{last_statements(edit rng, 2, " ", forever)}"
    expect helpers.rebuilt(source).contains("# VERIFIED: module")
  }
}

// With so few names, imports, parameters, variables and definitions often hide each other.
fn name(edit rng: Rng) -> Str { ["a", "b", "c"][rng.below(3)] }

fn import_statement(edit rng: Rng) -> Text {
  bound = name(edit rng)
  match rng.below(5) {
    0 => "import {bound}"
    1 => "import {bound}.m"
    2 => "import m.n as {bound}"
    3 => "from m import {bound}"
    else => "from .m import x, n as {bound}"
  }
}

// Statements that bind and use names, in scopes that nest.
fn scope(edit rng: Rng, depth: Int, indent: Str) -> Text {
  var text = ""
  for _ in 0..=rng.below(4) {
    (bound, call) = (name(edit rng), "{name(edit rng)}.m({name(edit rng)})")
    match rng.below(if depth == 0 { 6 } else { 10 }) {
      0 => text.add("{indent}{import_statement(edit rng)}\n")
      1 => text.add("{indent}if {call}:\n{indent} {import_statement(edit rng)}\n")
      2 => text.add("{indent}{bound} = {call}\n")
      3 => text.add("{indent}x = lambda {bound}: {call}\n")
      4 => text.add("{indent}x = [{call} for {bound} in x]\n")
      5 => text.add("{indent}{call}\n")
      6 => text.add("{indent}class C({call}):\n{scope(edit rng, depth - 1, "{indent} ")}")
      else => {
        function = ["f", "g", "a"][rng.below(3)]
        text.add(
          "{indent}def {function}({bound}={call}):\n{scope(edit rng, depth - 1, "{indent} ")}"
        )
      }
    }
  }

  text
}

test "any mix of imports and scopes is verified" (seed: u32) {
  var rng = random.new(seed)
  for _ in 0..5 {
    source = "{import_statement(edit rng)}\n{scope(edit rng, 3, "")}"
    expect helpers.rebuilt(source).contains("# VERIFIED: module")
  }
}

test "what a module defines is verified even if its top level is listed" (seed: u32) {
  var rng = random.new(seed)
  source = "try:\n {import_statement(edit rng)}\nexcept* E: pass\n{scope(edit rng, 3, "")}"
  codes = python.compile_and_load(source)
  statuses = rebuild.rebuild(codes).statuses
  expect statuses[0] == :listed
  expect code.defined_children(codes, 0).all(id => statuses[id] == :verified)
}

fn one_of(edit rng: Rng, choices: [Text]) -> Text { choices[rng.below(choices.size)] }

// Annotated assignments, among statements that compile much like their halves.
fn annotated_block(edit rng: Rng, depth: Int, indent: Str) -> Text {
  var text = ""
  for _ in 0..=rng.below(2) {
    target = one_of(edit rng, ["a.b", "g().b.c", "a[0]", "a[1:, b or c]"])
    value = one_of(edit rng, ["1", "g()", "a or b", "a if b else c", "(x := 1)", "lambda: 1"])
    annotation = one_of(edit rng, ["T", "'T'", "None", "list[T] | None", "g(1)", "T or U"])
    match rng.below(if depth == 0 { 5 } else { 8 }) {
      0 => text.add("{indent}{target} = g()\n{indent}{one_of(edit rng, ["T", "g(1)"])}\n")
      1 => text.add("{indent}x: {annotation} = 1\n")
      2..=4 => text.add("{indent}{target}: {annotation} = {value}\n")
      else => {
        heads = compound_statements[rng.below(compound_statements.size)]
        for head in heads {
          inner = annotated_block(edit rng, depth - 1, "{indent} ")
          text.add("{indent}{head.trim_prefix("async ")}:\n{inner}")
        }
      }
    }
  }

  text
}

// A loop's `else` may be flattened, but that leaves these lines in order.
fn simple_lines(source: Str) -> List<Text> {
  source.lines().filter(line => not line.ends_with(":")).map(line => Text(line.trim()))
}

test "annotated assignments come back as written, anywhere in a module or a class" (seed: u32) {
  var rng = random.new(seed)
  for (head, indent) in [("", ""), ("class C:\n", " ")] {
    source = "{head}{annotated_block(edit rng, 2, indent)}"
    output = helpers.rebuilt(source)
    expect output.contains("# VERIFIED: module")
    expect simple_lines(helpers.without_comments(output)) == simple_lines(source)
  }
}

const sample = """
  def f(a, b=1):
      while a and 0 < b < 9:
          for x, *y in a:
              if x is None or y:
                  break
              b += [i for i in y if i][0] if x else g(*a, k=b)
      assert a, b
      return b
  """

const guarded_sample = """
  async def f(a):
      async for x in a:
          try:
              with x as y, a:
                  if y:
                      return 1
          except E as e:
              continue
          else:
              break
          finally:
              if x:
                  return [x for x in a]
  """

type Changes = List<(u16, u8)> where 1 <= it.size <= 3

test "a function whose bytecode was changed is refused, listed in full or rebuilt exactly" (
  changes: Changes,
) {
  var marshaled = Python.compile(each(sample, guarded_sample))
  original = Python.load(marshaled)[1]
  start = marshaled.find_bytes(original.bytecode) else panic("marshal keeps bytecode as it is")
  for (place, byte) in changes {
    offset = original.instructions[Int(place) / 2 % original.instructions.size].offset
    marshaled[start + offset + Int(place) % 2] = byte
  }

  codes = python.load_checked(marshaled) catch _ { return }
  output = rebuild.rebuild(codes).source
  if output.contains("# VERIFIED: function f\n") {
    expect python.compile_and_load(output)[1].bytecode == codes[1].bytecode
  } else {
    expect output.count("# NOT RECOVERED: ") == 2
    expect codes[1].instructions.all(each => output.contains(" {each.offset}  {each.name}"))
  }
}

test "a function whose handlers were changed is listed, unless each instruction keeps its own" (
  changes: Changes,
) {
  var marshaled = Python.compile(guarded_sample)
  rows = Python.load(marshaled)[1].exception_table
  start = marshaled.find_bytes(rows) else panic("marshal keeps the table as it is")
  for (place, byte) in changes { marshaled[start + Int(place) % rows.size] = byte }

  codes = python.load_checked(marshaled)
  output = rebuild.rebuild(codes).source
  if output.contains("# VERIFIED: function f\n") {
    expect python.compile_and_load(output)[1].instructions.map(each => each.handler)
      == codes[1].instructions.map(each => each.handler)
  } else {
    expect output.count("An exception from offset") == codes[1].handlers.size
    expect not output.contains("had to be stopped")
  }
}

const module_sample = """
  from __future__ import annotations
  from .a import b
  @b(1)
  class A(B, k=2.5):
      x: int = 1
      def m(self, a: int, /, *b, c=(3j, b'x'), **d) -> T:
          'About.'
          return super().m(f'\{a!r:>\{c}}', *b, k=lambda: [i for i in a if i in \{1, 2}])
  async def g(a):
      with a:
          await a
      def h(z=1):
          return a
  """

table verdict(status: Status) -> Str {
  :verified         => "# VERIFIED"
  :own_code_matches => "# PARTLY RECOVERED"
  :listed           => "# NOT RECOVERED"
}

test "a file that's damaged anywhere is refused, or gets a label for each definition" (seed: u32) {
  var rng = random.new(seed), marshaled = Python.compile(module_sample)
  marshaled[rng.below(marshaled.size)] ^= u8(1 << rng.below(8))
  codes = python.load_checked(marshaled) catch _ { return }
  accepted = rebuild.rebuild(codes)

  // A lambda or a comprehension has a label only if it's listed.
  var expected = List<Str>()
  for id, status in accepted.statuses {
    if status is :listed or not codes[id].is_inline() { expected.push(verdict(status)) }
  }

  starts = accepted.source.lines().map(line => line.trim().cut(':').0)
  expect starts.filter(start => Status.all.any(status => verdict(status) == start)).sorted()
    == expected.sorted()
}
