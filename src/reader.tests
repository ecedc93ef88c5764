import ./helpers { expect_block, expect_rebuilt_as, expect_round_trip }

test "operators" {
  expect_round_trip("x = a {each(syntax.Operator.all).symbol} b")
}

test "comparisons" {
  expect_round_trip("x = a {each(syntax.Comparison.all).symbol} b")
}

test "expressions" {
  expect_round_trip(
    each(
      "x = (a + b) * -c ** (~d)",
      "x = not +a",
      "x = (-1) ** a",
      "x = a < b <= c != d",
      "x = a.b[c].d",
      "x = (1 .real + a[:] + a[1:]) * a[:2:3] * a[::None]",
      "f((y := g()), y)",
    )
  )
}

test "calls" {
  expect_round_trip(each("f()", "f(a, 1)(b)", "a.b.c(d, key=e, other=None)"))
}

test "displays" {
  expect_round_trip(
    each(
      "x = (a, [], (), [1, 2], [1, 2, 3], (b,))",
      "x = [*a, b, *(1, 2)] + (*c, d)",
      `x = {a, *b} | {1, 2, 3}`,
      `x = a in {'b', 'c'}`,
      `x = ({}, {a: b}, {'a': b, 2: c})`,
      `x = {**a, b: c, 'd': e, **f}`,
      "x = a[b, 1:2]",
    )
  )
}

test "displays that are too long to build at once" {
  items = List.filled_by(70, n => "a{n}")
  expect_round_trip("x = [{items.join(", ")}]")
  expect_round_trip("x = \{{items.map(item => "'{item}': {item}").join(", ")}}")
  expect_round_trip("f({items.map(item => "{item}={item}").join(", ")})")
}

test "calls that unpack" {
  expect_round_trip(
    each("f(*a)", "f(**a)", "f(1, **a)", "a.f(b, *c, d, e=1, **g, h=2)", `f(**{'a': b})`)
  )
}

test "f-strings" {
  expect_round_trip(each(`x = f'{a}'`, `x = f'{{{a!r:>{b}}}} and {c.d:03}'`, `x = f"{a['b']!a}"`))
}

test "assignments" {
  expect_round_trip(
    each(
      "a.b = c[d] = e = f.g = x",
      "a = b = c = x",
      "a = b.c = x",
      "a, b = (b, a)",
      "a.b, c[1], d = (x, y, z)",
      "a, (b, *c), d.e = x",
      "a[1:] = x",
      "del a\ndel b.c\ndel d[1]",
    )
  )
}

test "augmented assignments" {
  expect_round_trip("{each("a", "a.b.c", "a[b]", "a[1:]")} {each(syntax.Operator.all).symbol}= x")
}

test "raising" {
  expect_round_trip(each("raise", "raise a", "raise a(b) from None"))
}

test "imports" {
  expect_round_trip(
    each(
      "import a\nimport b.c\nimport d as e",
      "import a.b.c as d\nimport e.f as e",
      "from a.b import c, d as e",
      "from .. import a\nfrom .b import *",
    )
  )
}

test "functions" {
  expect_round_trip(
    each(
      "def f():\n    pass",
      "def f(a, b=1, /, c=x, *d, e, g=2, **h):\n    return a",
      "def f(a: int, *b: str, c: 'C'=None) -> list[int]:\n    return b",
      "from __future__ import annotations\ndef f(a: list[T] | None) -> 'T':\n    return a",
      "@a\n@b.c(1)\ndef f():\n    \"\"\"One.\n    Two.\"\"\"\n    g()",
      "\"\"\"About.\"\"\"\nf = lambda a, *, b=1: lambda: a + b",
      "def f(a, b, c):\n    a, b = (b, a)\n    a, b, c = (c, a, b + 1)",
      "def f():\n    x = (yield)\n    yield (1, x)\n    yield from g()",
      "async def f():\n    yield (await g())",
    )
  )
}

test "scopes" {
  expect_round_trip(
    each(
      "a = 1\ndef f():\n    global a\n    a += 1",
      "def f(a):\n    b = 1\n    def g():\n        nonlocal b\n        b = a\n    return g",
      "def f(big):\n    def h():\n        def g():\n            pass\n        return big",
      "class A:\n    def f():\n        global _A__g\n        def __g():\n            def h():\n                pass",
    )
  )
}

test "classes" {
  expect_round_trip(
    each(
      "@a\nclass B(C, d.E, metaclass=F):\n    \"\"\"About.\"\"\"\n    x = 1",
      "class A:\n    def f(self):\n        return super().f()",
      "def f(a):\n    class B:\n        c = a\n    return B",
      "class A:\n    global b\n    b = 1",
    )
  )
}

test "a private name stays as the compiler mangled it" {
  expect_rebuilt_as(
    "class A:\n def __f(self): self.__x",
    "class A:\n    def __f(self):\n        self._A__x",
  )
}

test "and, or and conditional expressions" {
  expect_round_trip(
    "x = " + each(
      "a and b and c",
      "a and b or c",
      "(a or b) and c or d",
      "a and (b or c) or (d and e)",
      "not a and f(b or c, d)",
      "a is None or a < b < c",
      "a if b else c if d else e",
      "(a if b else c) if d and (not e) else f or g",
      "a if not (b in c and d) else e",
      "(a if b is not None else c).d",
      "lambda: a or None",
    )
  )
}

test "a long or deep expression doesn't take long" {
  expect_round_trip("x = a if " + List.filled_by(300, n => "b{n}").join(" or ") + " else c")

  var nested = "a"
  for _ in 0..40 { nested = "f({nested}) if b and c else d" }
  expect_round_trip("x = {nested}")
}

test "branches" {
  expect_block(
    each(
      "if a:\n    g()",
      "if a and b or c:\n    g()\nelse:\n    h()",
      "if a is None:\n    g()\nelif 0 < b < 9:\n    h()\nelif a not in b:\n    j()\nelse:\n    i()",
      "if a:\n    if b:\n        g()\nelse:\n    h()",
      "if a:\n    if b:\n        g()\n    else:\n        return 1\nelse:\n    h()",
      "if not a:\n    return\nif b:\n    g()\n    return\nh()",
      "if (c := g(a or b)) and (not b):\n    h()",
    )
  )
}

test "assertions" {
  expect_block(each("assert a", "assert a in b and c, 'why'", "assert 0 < a < 9", "assert not a"))
}

test "a module and a class can branch" {
  expect_round_trip(
    "if a:\n    class B:\n        if c:\n            d = 1\nelse:\n    def e():\n        pass"
  )
}

test "a pass at the end of a function can't be told from a return" {
  source = "def f(a):\n    if a:\n        pass\n    else:\n        g()"
  expect_round_trip(source + "\n    h()")
  expect_rebuilt_as(source, "def f(a):\n    if a:\n        return\n    g()")
}

test "an else after a return is flattened" {
  expect_rebuilt_as(
    "def f(a):\n if a:\n  return 1\n else:\n  return 2",
    "def f(a):\n    if a:\n        return 1\n    return 2",
  )
}

test "for loops" {
  expect_block(
    each(
      "for x in a:\n    pass",
      "for x, y.z in a or b:\n    for z in x:\n        g(z)",
      "for x in a:\n    if x:\n        g()\n    elif b:\n        h()\n    else:\n        i()",
      "for x in a:\n    if x:\n        continue\n    if b:\n        break\n    g()",
      "for x in a:\n    if x:\n        break\nelse:\n    g()",
      "for x in a:\n    for y in x:\n        if y:\n            return y\n        if b:\n            return 1",
      "for x in a:\n    g()\n    break",
    )
  )
}

test "while loops" {
  expect_block(
    each(
      "while a:\n    g()",
      "while a and 0 < b < 9 or c:\n    if d:\n        continue\n    if e:\n        break\n    g()",
      "while (x := g()) is not None:\n    if x:\n        break\nelse:\n    h()",
      "if a:\n    while b:\n        while c:\n            g()",
      "while a:\n    if b:\n        continue\n    return 2",
      "while True:\n    if a:\n        break\n    if b:\n        continue\n    g()",
      "while 1:\n    while a:\n        g(True)\n    if b:\n        break",
    )
  )
}

test "comprehensions" {
  expect_block(
    "x = " + each(
      "[i * a for i in b]",
      `{i for i in a or b if i and (not c)}`,
      `{k: v if v else b for k, v in a if k is not None for j in k or b if j in a or 0 < j < 9}`,
      "sum((None for i in a))",
      "[[lambda: i + j for j in i] for i in a]",
      "[(last := i) for i in a]",
    )
  )
}

test "an if doesn't take part of the test of the loop inside it" {
  expect_block("if a:\n    while b and c:\n        g()")
}

test "a loop that ends with a break" {
  body =
    "while {each("a", "True")}:\n        g()\n        if b:\n            continue\n        break"
  expect_round_trip("def f(a, b):\n    {body}\n    done()")
}

test "lines are broken where that changes the instructions" {
  expect_round_trip(
    each(
      "@c\ndef f(a,\n        b=1,\n        c=None, d=2):\n    pass",
      "def f(a: 'A', b: (\n        'B')) -> None:\n    pass",
      "pass\ndef f(a=1):\n    pass",
      "f((\n        1), **a)",
      "x = a or (\n        b and c) or d",
      "x = [i for i in a if i and (\n        i not in b) and c]",
    )
  )
}

test "a conditional expression as a test" {
  expect_block(
    each(
      "if a if c else b:\n    g()",
      "if d and (a in b if c and e else not b):\n    g()",
      "while a if c else b:\n    g()",
      "if a:\n    if b:\n        return 1\nelif c:\n    g()",
    )
  )
}

test "statements that the compiler rearranges" {
  expect_block(
    each("a and g()", "if b:\n    a or b or g()\nelse:\n    h()", "if a in b:\n    assert c in b")
  )
  expect_round_trip("def f():\n    return\n    yield")
}

test "a test for None that's split over lines" {
  expect_block(
    each("if g(a) is (\n        None):\n    h()", "while a is not (\n        None):\n    h()")
  )
}

// Without a docstring, None is always the first constant. With one, it takes its turn.
test "an else stays where it decides the order of the constants" {
  expect_round_trip(
    "def f(a):\n    \"\"\"About.\"\"\"\n" + each(
      "    if a:\n        pass\n    else:\n        raise E('no')",
      "    if a:\n        return g(**a)\n    else:\n        return 2",
    )
  )
}

test "a tuple that's unpacked as all of a call's arguments" {
  expect_round_trip(each("f(*(a, b))", "a.f(*(1, 2))"))
}

test "a class with unpacked bases" { expect_round_trip("class A(*b):\n    pass") }

test "a call and a class can have any mix of arguments" {
  many = List.filled_by(31, n => "a{n}").join(", ")
  positional = each("", "a", "1", "*a", "a, *b", "*a, b", "*(a, b)", "*(1, 2, 3)", "*()", many[..])
  keywords = each("", "k=a", "**a", "k=1, **a")

  // Only the order of the constants tells this from `f(**a)`, and it may be listed.
  if positional == "*()" and keywords.contains("**") { return }

  arguments = [positional, keywords].filter(part => not part.is_empty()).join(", ")
  (before, after) = each(("f(", ")"), ("a.f(", ")"), ("@d\nclass A(B, ", "):\n    pass"))
  expect helpers.rebuilt("{before}{arguments}{after}").contains("# VERIFIED: module")
}

test "await inside a comprehension" {
  comprehension = each(
    "[await i for i in a]",
    `{i for i in await a if await i}`,
    `{i: [await j for j in i] for i in a}`,
    "(await i for i in a)",
    "await [i for i in a][0]",
  )
  expect_round_trip("async def f(a):\n    return {comprehension}")
}

test "async for loops" {
  expect_block(
    each(
      "async for x in a:\n    pass",
      "async for x, y in await a:\n    async for z in x:\n        yield z",
      "async for x in a:\n    if x:\n        continue\n    if b:\n        return x\n    g()",
      "async for x in a:\n    if x:\n        break\nelse:\n    g()",
      "async for x in a:\n    g()\n    break",
    )
  )
}

test "async for in a comprehension" {
  expect_block(
    "x = " + each(
      "[i async for i in a]",
      `{j async for i in a if i for j in i}`,
      `{i: await j for i in a async for j in i if j and b}`,
      "(i async for i in a if i < b)",
      "[[j async for j in i] for i in a]",
    )
  )
}

test "a pass stays on the line of its while" { expect_block("while a: pass\ng()") }

test "an inner loop's break doesn't end a loop that never gets to its own end" {
  expect_round_trip("""
    def f(a):
        while True:
            if a:
                continue
            for x in a:
                break
            else:
                g()
            return a
    """)
}
