import ./helpers { expect_round_trip }

test "operators" {
  expect_round_trip("x = a {each(syntax.Operator.all).symbol} b")
}

test "comparisons" {
  expect_round_trip("x = a {each(syntax.Comparison.all).symbol} b")
}

test "expressions" {
  expect_round_trip(
    each(
      "x = (a + b) * -c ** (~d)",
      "x = not +a",
      "x = (-1) ** a",
      "x = a < b <= c != d",
      "x = a.b[c].d",
      "x = (1 .real + a[:] + a[1:]) * a[:2:3] * a[::None]",
      "f((y := g()), y)",
    )
  )
}

test "calls" {
  expect_round_trip(each("f()", "f(a, 1)(b)", "a.b.c(d, key=e, other=None)"))
}
