const shapes = "class Box:\n def area(self): return 1\n def key(self): return lambda: 2"

// The ids are those of the module, Box, area, key and the lambda.
fn check(source: Str, statuses: [Status]) {
  _ = accept(python.compile_and_load(shapes), source, statuses)
}

const all_verified: List<Status> = [:verified, :verified, :verified, :verified, :verified]
const all_listed: List<Status> = [:listed, :listed, :listed, :listed, :listed]

expect check("# A comment.\n{shapes}", all_verified) succeeds
expect check("raise E", all_listed) succeeds
expect check("", all_verified) fails Overstated { ids: [0, 1, 2, 3, 4] }

test "a change counts against everything around it" {
  expect check(shapes.replace("1", "1.0"), all_verified) fails Overstated { ids: [0, 1, 2] }
  expect check(shapes.replace("2", "3"), all_verified) fails Overstated { ids: [0, 1, 3, 4] }
}

test "a function can be verified beside one that's listed" {
  source = shapes.replace("return lambda: 2", "raise NotImplementedError")
  expect check(source, [:own_code_matches, :own_code_matches, :verified, :listed, :listed]) succeeds
}

test "a function is never partly recovered" {
  statuses: List<Status> = [
    :own_code_matches,
    :own_code_matches,
    :verified,
    :own_code_matches,
    :listed,
  ]
  expect check(shapes.replace("2", "3"), statuses) fails Overstated { ids: [3] }
}

test "a function isn't verified by another's source" {
  swapped = "class Box:\n def key(self): return lambda: 2\n def area(self): return 1"
  expect check(swapped, [:listed, :listed, :verified, :listed, :listed]) fails Overstated {
    ids: [0, 1, 2, 3],
  }
}

test "what's listed can't be left as code that returns" {
  expect check("", all_listed) fails Overstated { ids: [0] }

  statuses: List<Status> = [:own_code_matches, :own_code_matches, :listed, :verified, :verified]
  expect check(shapes.replace("return 1", "raise E"), statuses) succeeds
  for body in ["return 1", "pass", "\n  if self: raise E"] {
    expect check(shapes.replace("return 1", body), statuses) fails Overstated { ids: [2] }
  }
}

fn check_stub(source: Str) {
  _ = accept(python.compile_and_load("a = 1"), source, [:listed])
}

test "what's listed has to raise before it imports or defines anything" {
  work = each("import os", "@print\ndef f(): pass", "class A: pass")
  for start in ["raise E", "if [1]: raise E", "from __future__ import annotations\nraise E"] {
    expect check_stub("{start}\n{work}\nraise E") succeeds
  }

  for start in ["", "if a: raise E", "if []: raise E", "try: raise E\nexcept: pass"] {
    expect check_stub("{start}\n{work}\nraise E") fails Overstated { ids: [0] }
  }
}
