import ./helpers { expect_block, expect_round_trip }

test "with takes one item or several, and any target or none" {
  items = each("a", "a as x", "a or b as x.y", "a as (x, *y), b, g() as x[0]")
  expect_block("{each("with", "async with")} {items}:\n    {each("g()", "pass", "raise E")}")
}

test "one with inside another stays apart from it" {
  keywords = ["with", "async with"]
  expect_block("{each(keywords)} a:\n    {each(keywords)} b:\n        {each("g()", "return g()")}")
}

test "each way out of a with" {
  exit = each("return x", "return 1", "return", "break", "continue", "yield x", "await x")
  keyword = if exit == "await x" { "async with" } else { each("with", "async with") }
  body = each("{exit}", "if b:\n            {exit}\n        g()")
  expect_block("for x in a:\n    {keyword} x:\n        {body}\n    h()")
}

test "a body stays on the line of its with" {
  expect_block(
    each(
      "with a: pass",
      "with a: g(); assert b",
      "with a, b: return 1",
      "with a:\n    g(); return 1",
    )
  )
  expect_round_trip("for x in a:\n    with x: {each("break", "continue")}\n    h()")
}

test "a module and a class can have a with" {
  expect_round_trip("with a as b:\n    class C:\n        with d:\n            e: int = 1")
}

test "any mix of except clauses, with or without an else" {
  handlers = each(
    "except:\n    h()",
    "except E:\n    pass",
    "except (E, F) as e:\n    raise G from e",
    "except E as e:\n    if b:\n        h(e)\nexcept F or G:\n    raise\nexcept:\n    pass",
  )
  expect_block(
    "try:\n    {each("g()", "if a:\n        g()", "pass")}\n{handlers}{each("", "\nelse:\n    i()")}"
  )
}

test "each way out of each clause" {
  exit = each("return x", "return 1", "break", "continue", "yield x", "raise E")
  nth = each(0..3)
  [body, handler, otherwise] = List.filled_by(3, n => if n == nth {
    "if b:\n            {exit}\n        g()"
  } else {
    "g()"
  }) else panic("there are three")

  expect_block(
    "for x in a:\n    try:\n        {body}\n    except E as e:\n        {handler}\n    else:\n        {otherwise}\n    h()"
  )
}

test "a return stays in the clause that it was written in" {
  expect_block("try:\n    g()\n    return 1\nexcept E:\n    h()")
  expect_block("try:\n    g()\nexcept E:\n    h()\nelse:\n    return 1")
}

test "a try is told from the loop or the try that it begins with" {
  inner = each("try: g()", "try:\n        g()") + "\n    except E:\n        h()"
  expect_round_trip("while True:\n    {inner}")
  expect_round_trip("try:\n    {inner}\nexcept F:\n    pass")
  expect_round_trip("try:\n    while True:\n        g()\nexcept E:\n    pass")
}

test "a finally body is printed once, whatever it holds" {
  final = each(
    "i()",
    "pass",
    "if b:\n        i()",
    "for x in b:\n        i()",
    "with b:\n        i()",
    "try:\n        i()\n    except E:\n        j()",
    "try:\n        i()\n    finally:\n        j()",
    "e = None\n    del e",
  )
  body = each("g()", "return g()", "return 1", "raise E", "if a:\n        return 1\n    g()")
  statement = "try:\n    {body}\n{each("", "except E:\n    return 2\n")}finally:\n    {final}"

  // Without the `if`, what follows could be dead code.
  expect_block("if c:\n{statement}".replace("\n", "\n    "))
}

test "a finally can leave in its own way" {
  exits = ["return x", "return 1", "break", "continue", "raise E"]
  source = """
    def f(a):
        for x in a:
            try:
                if b:
                    {each(exits)}
                g()
            finally:
                if c:
                    {each(exits)}
                h()
        done()
    """
  expect_round_trip(source)
}

test "a finally that never ends overrides what its try does" {
  expect_round_trip(
    "def f():\n    try:\n        {each("g()", "return g()")}\n    finally:\n        {each("return 3", "raise E(3)")}"
  )
}

test "an else stays at the end of a guarded body, where it leaves a NOP" {
  (head, tail) = each(
    ("with a", ""),
    ("try", "\nfinally:\n    i()"),
    ("try", "\nexcept E:\n    h()\nelse:\n    i()"),
  )
  first = each("if b:\n        return b", "for x in b:\n        g(x)", "while b:\n        g()")
  expect_block("{head}:\n    {first}\n    else:\n        g(){tail}")
}

test "a pass and a return None are told apart inside a with" {
  expect_block("with a:\n    if b:\n        pass")
  expect_block("with a:\n    try:\n        return g()\n    except E:\n        return None")
  expect_block("try:\n    g()\nexcept E:\n    with a, b:\n        pass")
}

test "a clause can begin with text that the compiler gave no line" {
  (written, printed) = ("x = 'a%s' % (b,)", `x = f'a{b!s}'`)
  source = "try:\n    x = '1%% %s %5r %-6.2a' % (a, b, c)\n    if x:\n        X\nexcept E:\n    X\nelse:\n    X\nfinally:\n    X"
  helpers.expect_rebuilt_as(source.replace("X", written), source.replace("X", printed))
}

test "a loop that only goes round again from a handler" {
  retry = "while True:\n    try:\n        g()\n    except E:\n        continue\n"
    + each("    break", "    h()\n    break", "    except F:\n        break\n    raise G")
  expect_round_trip("{retry}\ndone()")
  expect_round_trip("for x in a:\n{retry}".replace("\n", "\n    "))
}

test "a break that goes through a finally to the head of an outer loop" {
  inner = "for y in x:\n    try:\n        if y:\n            break\n    finally:\n        g()"
  expect_round_trip("for x in a:\n{inner}{each("", "\nelse:\n    h()")}".replace("\n", "\n    "))
}

test "a guarded body and a finally can end with a pass, or with an and" {
  last = each("if b:\n        pass", "b and g()")
  expect_block("{each("with a", "async with a", "try:\n    g()\nfinally")}:\n    {last}")
}

test "a with and a finally can end with an else that only passes" {
  head = each("with a", "try:\n    g()\nfinally")
  expect_block("{head}:\n    if b:\n        g()\n    else:\n        pass")
}

test "a try's body can end with an and" {
  expect_block("try:\n    b and g()\nexcept E:\n    h(){each("", "\nelse:\n    i()")}")
}

test "a with's one line can return from inside an if" {
  expect_block("if a:\n    with b: return\ng()")
}

test "a finally that never ends can be the last thing in another block" {
  (head, body, final) = each(
    ("with a", "g()", "raise E"),
    ("with a", "pass", "raise E"),
    ("for x in a", "g()", "continue"),
    ("for x in a", "break", "break"),
  )
  expect_round_trip("{head}:\n    try:\n        {body}\n    finally:\n        {final}\ndone()")
}

test "an async target stays below the first line of its statement" {
  expect_block(
    each(
      "async with a as x, b as (\n        y):\n    g()",
      "async for (\n        x) in a:\n    g()",
      "x = [i async for (\n        (i, j)) in a if j]",
    )
  )
}

test "a finally that has no copies isn't taken for the except after it" {
  expect_block(
    "try:\n    g()\nexcept E:\n    try:\n        raise\n    finally:\n        h()\nexcept F:\n    i()"
  )
}

test "a handler can end in a way that gets its clean-up copied" {
  last = each(
    "if 0 < a < 9:\n        h()",
    "try:\n        h()\n    except F:\n        if a:\n            i()",
  )
  expect_block("try:\n    g()\nexcept {each("E", "E as e")}:\n    {last}")
}

test "the NOP after a body isn't taken for that of a try in the else" {
  expect_block(
    "try:\n    if a:\n        raise E\nexcept E:\n    g()\nelse:\n    try: h()\n    except F:\n        i()"
  )
}

test "a handler that ends a loop keeps its pass or its continue" {
  expect_block(
    "for x in a:\n    try:\n        g()\n    except E:\n        {each("pass", "continue")}"
  )
}
