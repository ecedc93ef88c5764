import ./helpers { expect_block, expect_round_trip }

test "with takes one item or several, and any target or none" {
  items = each("a", "a as x", "a or b as x.y", "a as (x, *y), b, g() as x[0]")
  expect_block("{each("with", "async with")} {items}:\n    {each("g()", "pass", "raise E")}")
}

test "one with inside another stays apart from it" {
  keywords = ["with", "async with"]
  expect_block("{each(keywords)} a:\n    {each(keywords)} b:\n        {each("g()", "return g()")}")
}

test "each way out of a with" {
  exit = each("return x", "return 1", "return", "break", "continue", "yield x", "await x")
  keyword = if exit == "await x" { "async with" } else { each("with", "async with") }
  body = each("{exit}", "if b:\n            {exit}\n        g()")
  expect_block("for x in a:\n    {keyword} x:\n        {body}\n    h()")
}

test "a body stays on the line of its with" {
  expect_block(each("with a: pass", "with a, b: return 1", "with a:\n    g(); return 1"))
  expect_round_trip("for x in a:\n    with x: {each("break", "continue")}\n    h()")
}

test "a module and a class can have a with" {
  expect_round_trip("with a as b:\n    class C:\n        with d:\n            e: int = 1")
}
