import ./code as codes { Constant }

fn constant(literal: Str) -> Constant { compile_and_load("x = {literal}")[0].constants[0] }

test "code objects come in order, each before its descendants" {
  loaded = compile_and_load("class A:\n def f(self): return lambda: 1\ndef g(): [x for x in y]")
  expect loaded.map(each => "{each.kind().noun} {each.name}") == [
    "module <module>",
    "class A",
    "function f",
    "lambda <lambda>",
    "function g",
    "comprehension <listcomp>",
  ]
  expect codes.children(loaded, 0) == [1, 4]
  expect codes.family(loaded, 1).size == 3
}

test "constants that Python calls equal are told apart" {
  literals = ["0", "0.0", "-0.0", "False", "0j", "-0j", "''", "b''", "()", "(0,)", "(False,)"]
  for i, first in literals {
    for j, second in literals { expect (constant(first) == constant(second)) == (i == j) }
  }
}

expect constant(`'\ud800'`) == :string([0xed, 0xa0, 0x80])
expect constant("-0x" + "f".repeat(5000)) == :integer("-" + "f".repeat(5000))

test "loading and compiling run nothing" {
  expect load_checked(Python.compile("import os\nos._exit(1)")).size == 1
}

test "what isn't a module's code is rejected" {
  marshaled = Python.compile("x = 1")
  for size in 0..marshaled.size { expect load_checked(marshaled[..size]) fails Rejected { .. } }
  expect load_checked("N") fails Rejected { reason: "ValueError: there's no code object" }
  expect load_checked(marshaled.replace("<module>", "<lambda>")) fails Rejected { .. }
}

test "an unknown opcode is listed, and one that's hidden in a cache is rejected" {
  marshaled = Python.compile("a.b")
  load_attribute: [u8] = [106, 1, 0, 0]
  unknown = load_checked(marshaled.replace(load_attribute, [250, 1, 0, 0]))
  expect unknown[0].instructions.any(each => each.name == "<250>")
  expect load_checked(marshaled.replace(load_attribute, [106, 1, 1, 0])) fails Rejected {
    reason: "<module> has instructions that dis doesn't list",
  }
}

expect Python.compile("def") fails Rejected { .. }

test "a damaged size doesn't fill the memory" {
  expect load_checked(['(', 0xff, 0xff, 0xff, 0x7f]) fails Rejected {
    reason: "ValueError: a size is larger than the file could hold",
  }
}

test "an instruction whose cache would lie past the end is rejected" {
  (return_value, load_method): ([u8], [u8]) = ([100, 0, 83, 0], [100, 0, 160, 0])
  expect load_checked(Python.compile("a").replace(return_value, load_method)) fails Rejected {
    reason: "ValueError: the bytecode ends in the middle of an instruction",
  }
}

test "a variable of a kind that no compiler writes is rejected" {
  marshaled = Python.compile("def f(a):\n def g(b): return lambda: a + b")
  (cell, free) = (u8(0x60), u8(0x80))
  for kind in 0..256 {
    changed = marshaled.replace([cell, free], [cell, u8(kind)])
    if kind is 0x20 | 0x40 | 0x60 | 0x80 {
      expect load_checked(changed) succeeds
    } else {
      expect load_checked(changed) fails Rejected {
        reason: "ValueError: a variable is of no kind that a compiler writes",
      }
    }
  }
}

test "a module inside a module is rejected" {
  expect load_checked(
    Python.compile("class Abcdefgh: pass").replace("Abcdefgh", "<module>")
  ) fails Rejected { reason: "it has a module inside it" }
}

test "each instruction names the handler that guards it" {
  code = compile_and_load("try: a\nexcept: raise")[0]
  expect code.handlers == ["2 up to 6 is handled at 10", "10 up to 16 is handled at 16"]
  expect code.instructions.map(each => each.handler else 0)
    == [0, 10, 10, 0, 0, 16, 16, 16, 0, 0, 0]
}
