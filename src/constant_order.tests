import ./helpers { expect_round_trip }

test "while 1 is told from while True after a True" {
  expect_round_trip("def f():\n    a = True\n    while 1:\n        g(2)")
  expect_round_trip("def f():\n    a = True\n    while True:\n        g(1)")
}

test "while True is told from an earlier while 1" {
  expect_round_trip("while 1:\n    if g(2):\n        break\nwhile True:\n    g(3)")
}

test "while 1 is kept after a True, and after a tuple that the compiler adds last" {
  expect_round_trip("def f(a):\n    g(**a)\n    g(True)\n    while 1:\n        g()")
}

test "a None that a yield from added earlier doesn't turn while True into while 1" {
  expect_round_trip("""
    def f(a):
        \"\"\"About.\"\"\"
        yield from g(1)
        while True:
            g(None, True)
    """)
}

test "a 1 in a finally doesn't turn while True into while 1" {
  expect_round_trip(
    "def f():\n    try:\n        if a:\n            return\n        while True:\n            g(3)\n    finally:\n        g(1)"
  )
}

test "the order of the constants tells a final pass from a return" {
  handler = each("pass", "return None", "if a:\n            pass\n        else:\n            g(1)")
  expect_round_trip("""
    def f():
        \"\"\"About.\"\"\"
        try:
            return g()
        except E:
            {handler}
        except F:
            g(2)
    """)
}

test "a finally that never ends can follow handlers, and override a constant" {
  expect_round_trip("""
    def f(a):
        try:
            if a:
                return 1
            g(2)
        except E:
            h(4)
        finally:
            {each("return 3", "return a", "raise F")}
    """)
}
