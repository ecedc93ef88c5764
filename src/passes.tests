import ./python

// Decodes the body of `def f():`.
fn ops(body: Str) -> List<Op<Index>> {
  steps_of(python.compile_and_load("def f():\n {body}"), 1).map(step => step.op)
}

fn load(name: Str) -> Op<Index> { :compute(:load(:name(name))) }

test "an idiom is one step" {
  expect ops("a.b += c") == [load("a"), :compute(:attribute("b")), load("c"), :augment(:add)]
  expect ops("yield from a") == [load("a"), :compute(:suspend(:delegate)), :pop]
  expect ops("return g(k=a)")
    == [:compute(:push_null), load("g"), load("a"), :compute(:call(1, ["k"])), :return_value]
}

test "a chained comparison is a straight line" {
  chain: List<Op<Index>> = [
    load("a"),
    load("b"),
    :compute(:compare_and_go_on(:less)),
    load("c"),
    :compute(:compare(:less)),
  ]
  expect ops("return a < b < c") == chain + [:return_value]
  expect ops("if a < b < c: del d") == chain + [:branch(7, false, false), :delete(:variable("d"))]
}

test "the copies of an implicit return become one place, and a written return stays" {
  expect ops("if a and b: c")
    == [load("a"), :branch(6, false, false), load("b"), :branch(6, false, false), load("c"), :pop]
  expect ops("if a: return\n c")[2..4] == [:compute(:load(:constant(:nothing))), :return_value]
}

test "an instruction that isn't supported stays as a step" {
  expect ops("match a:\n  case []: pass")[1] == :unsupported
}
