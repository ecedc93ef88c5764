import ./helpers { expect_round_trip }

test "annotated variables" {
  expect_round_trip(
    each("", "from __future__ import annotations\n") + "a: int = 1\nclass B:\n    c: list[str]"
  )
}

test "an annotated assignment to an attribute or an item" {
  expect_round_trip("""
    import types
    app = types.SimpleNamespace()
    app.cache: dict = \{}
    rows = [0]
    class A:
        rows[0]: int = 1
    """)
}

test "a try that begins a module with annotations keeps its layout" {
  expect_round_trip(
    each("try:\n    a: T = 1", "try:\n    a.b: T = 1", "try: a.b: T = 1") + "\nexcept E:\n    g()"
  )
}
