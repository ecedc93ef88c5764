import ./python { Rejected }

fn print(statement: Statement) -> Text { print_module([Body { statements: [statement] }]).trim() }

// Prints the constant that Python makes of this literal, as the base of a power.
fn reprint(literal: Str) -> Text {
  constant = python.compile_and_load("x = {literal}")[0].constants[0]
  print(:evaluate(:binary(:constant(constant), :power, :name("n"))))
}

test reprint {
  "0x10"               => "16 ** n"
  "-1"                 => "(-1) ** n"
  "-0.0"               => "(-0.0) ** n"
  "1e999"              => "1e309 ** n"
  "-2j"                => "(-2j) ** n"
  "1 - 2j"             => "(1.0 - 2j) ** n"
  "(None, ..., (-1,))" => "(None, ..., (-1,)) ** n"
  `'\ud800\n'`         => `'\ud800\n' ** n`
  `b"\xff"`            => `b'\xff' ** n`
}

test "a number that's too long for Python to read in decimal is printed in hex" {
  literal = "0x" + "f".repeat(5000)
  expect reprint(literal) == "{literal} ** n"
}

test "a comment stands right above its definition, and can't be broken out of" {
  parameters = Parameters { positional: [Parameter { name: "a", default: :name("b") }] }
  function = Definition {
    id: 1,
    name: "f",
    form: :function(parameters, none, false),
    decorators: [:name("cache")],
  }

  bodies = [
    Body { comment: ["top", ""], statements: [:define(function)] },
    Body { comment: ["one\nimport os\rtwo"] },
  ]
  expect print_module(bodies)
    == "# top\n#\n\n# one\u{fffd}import os\u{fffd}two\n@cache\ndef f(a=b):\n    pass\n"
}

test "a name can't smuggle code in" {
  expect print(:evaluate(:name(each("a; import os", "f()", "", "a\nb", ".0")))) fails Rejected {
    ..,
  }
}

test "a long elif chain is printed" {
  var chain = List<Statement>()
  for _ in 0..900 { chain = [:branch(:name("a"), [], chain)] }
  expect print(chain[0]).count("elif a:") == 899
}
