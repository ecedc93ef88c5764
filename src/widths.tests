import ./python

// The position of the NOP that's left by the first statement inside a `while True`.
fn position_of(statement: Str) -> Position {
  nops = python.compile_and_load("while True:\n {statement}\ng()")[0].instructions
    .filter(instruction => instruction.name == "NOP")
  nops[1].position else panic("a statement's NOP has a position")
}

test "a NOP's width tells which statement left it" {
  statement = each("break", "pass", "try:\n  g()\n finally:\n  h()")
  position = position_of(statement)
  expect is_break(position) == (statement == "break")
  expect may_be_pass(position) == (statement == "pass")
  expect may_be_try(position) == statement.starts_with("try")
}

test "without columns, only a try is still possible" {
  position = Position { line: 1, end_line: 1, column: none, end_column: none }
  expect not is_break(position) and not may_be_pass(position) and may_be_try(position)
}
