import ./helpers { expect_round_trip, rebuilt, without_comments }
import ./python { Python }

// The first line of each label and listing, up to any comma or period after the name.
fn labels(output: Str) -> List<Text> {
  output.lines()
    .map(line => line.trim().trim_prefix("# "))
    .filter(line => {
      ["VERIFIED: ", "PARTLY RECOVERED: ", "NOT RECOVERED: "].any(start => line.starts_with(start))
    })
    .map(line => Text(line.cut(',').0.cut_text(". ").0))
}

test "a method that can't be recovered doesn't spoil the others" {
  output = rebuilt(
    "class A:\n def f(self, a=1): return a\n def g(self):\n  match a:\n   case []: super().g()"
  )
  expect labels(output) == [
    "PARTLY RECOVERED: module <module>",
    "PARTLY RECOVERED: class A",
    "VERIFIED: function A.f",
    "NOT RECOVERED: function A.g",
  ]
  expect output.contains("# Functions: 1 verified, 1 not recovered.")
  expect without_comments(output) == """
    class A:
        def f(self, a=1):
            return a
        def g(self):
            nonlocal __class__
            raise NotImplementedError("A.g wasn't recovered")
    """
}

test "a closure is verified inside a function that isn't" {
  output = rebuilt("def f(a):\n match a:\n  case [b]: g(lambda: 1)\n def h(): return a + b")
  expect labels(output)[1..] == [
    "NOT RECOVERED: function f",
    "NOT RECOVERED: lambda f.<locals>.<lambda>",
    "VERIFIED: function f.<locals>.h",
  ]
  expect output.contains("h\n    # Any decorators, defaults or annotations are unchecked")
}

test "a function isn't verified if one inside it isn't" {
  output = rebuilt("def f():\n def g():\n  match a:\n   case []: pass")
  expect labels(output)[1..]
    == ["NOT RECOVERED: function f", "NOT RECOVERED: function f.<locals>.g"]
  expect output.contains("Why: it contains g, which wasn't recovered.")
}

test "source that compiles to something else isn't shown" {
  // The dead code leaves a name behind.
  output = rebuilt("def f():\n return g()\n secret")
  expect output.contains("Why: the source that was found compiles to other names.")
  expect not output.contains("return g()")
}

test "a function that only matches in its trial is listed" {
  output = rebuilt("def f():\n def g(): pass\n def h():\n  global g\n  return g")
  expect labels(output).has("NOT RECOVERED: function f.<locals>.h")
  expect labels(output).has("VERIFIED: function f.<locals>.g")
}

test "a name that source can't spell stays in comments" {
  marshaled = Python.compile("def xxxxxxx(): pass").replace("xxxxxxx", "f():\nab")
  output = rebuild(python.load_checked(marshaled)).source
  expect without_comments(output) == `raise NotImplementedError("<module> wasn't recovered")`
  expect labels(output)
    == ["NOT RECOVERED: module <module>", "NOT RECOVERED: function f():\u{fffd}ab"]
}

test "a module's imports and definitions are kept when its top level isn't recovered" {
  output = rebuilt("try: import os\nexcept* E: pass\n@cache\ndef f(a=1): return os.getcwd()")
  expect labels(output) == ["NOT RECOVERED: module <module>", "VERIFIED: function f"]
  expect output.contains("but not the conditions around them.\n\nif ['stub']:\n")
  expect without_comments(output) == """
    if ['stub']:
        raise NotImplementedError("<module> wasn't recovered")
    import os
    @cache
    def f(a=1):
        return os.getcwd()
    raise NotImplementedError("<module> wasn't recovered")
    """
}

test "a method call on an imported name is verified, however the name was imported" {
  expect_round_trip(
    each("import a.b", "import b as a", "from b import a", "from b import c as a")
      + "\nclass C:\n    def f():\n        return a.g()"
  )
}

// Python goes by the name alone, even where a variable hides the import.
test "a method call is verified when a variable has an imported name" {
  expect_round_trip(
    "from datetime import date\n" + each(
      "def label(date):\n    return date.strftime('%Y')",
      "def label():\n    date = today()\n    return date.strftime('%Y')",
      "def label(date):\n    return lambda: date.strftime('%Y')",
      "def label():\n    date = today()\n    def year():\n        return date.strftime('%Y')",
      "def labels(days):\n    return [date.strftime('%Y') for date in days]",
      "class Day:\n    def label(self, date):\n        return date.strftime('%Y')",
    )
  )
}

// The local, cell and free names stay as they were, but each instruction names the other variable.
test "a function isn't verified if the file has its variables in another order" {
  marshaled = Python.compile("def f(a):\n def g(b): return lambda: a + b")
  kinds = marshaled.find_bytes([0x60, 0x80]) else panic("g has a cell and then a free variable")

  // Each name is a reference of five bytes, and five more come between them and their kinds.
  var swapped = marshaled
  swapped[kinds - 15..kinds - 5].rotate_left(5)
  swapped.swap(kinds, kinds + 1)

  codes = python.load_checked(swapped)
  expect codes[2].variable_names == ["a", "b"]
  expect codes[2].cell_names == ["b"] and codes[2].free_names == ["a"]
  expect labels(rebuild(codes).source).has("NOT RECOVERED: function f.<locals>.g")
}

test "an import whose level was damaged is listed, and not printed as that many dots" {
  level: [u8] = [0xe9, 3, 0, 0, 0]
  marshaled = Python.compile("from ... import a").replace(level, [0xe9, 3, 0, 0, 7])
  output = rebuild(python.load_checked(marshaled)).source
  expect labels(output) == ["NOT RECOVERED: module <module>"]
  expect output.contains("LOAD_CONST 0 (117440515)") and output.size < 2000
  expect_round_trip("from {".".repeat(255)} import a")
}

// If any of this were run, Python's process would end, and the call would panic.
test "nothing is run while it's rebuilt" {
  stop = "__import__('os')._exit(1)"
  source = """
    @{stop}
    class A({stop}):
        b: {stop} = {stop}
        def f(c: {stop}={stop}) -> {stop}:
            {stop}
    """
  future = each("", "from __future__ import annotations\n")
  expect_round_trip(future + source)
  expect labels(rebuilt("{future}match {stop}:\n case []: pass\n{source}"))
    == ["NOT RECOVERED: module <module>", "VERIFIED: class A", "VERIFIED: function A.f"]
}

test "a branch into the head of a for loop is listed, and the other functions are kept" {
  marshaled = Python.compile("def f(a):\n if a:\n  for a in a: pass\ndef g(): pass")
  (branch, into_head): ([u8], [u8]) =
    ([114, 5, 124, 0, 68, 0, 93, 4], [114, 3, 124, 0, 68, 0, 93, 0])
  output = rebuild(python.load_checked(marshaled.replace(branch, into_head))).source
  expect labels(output)[1..] == ["NOT RECOVERED: function f", "VERIFIED: function g"]
}

// How much source is compiled in all, to rebuild this.
fn trial_bytes(source: Str) -> Int {
  before = Python.compile.calls.size
  expect rebuilt(source).contains("# VERIFIED: module")
  Python.compile.calls[before..].sum(call => call.args.source.size)
}

// Repeats each line that has an N, with a number in its place.
fn expanded(template: Str, count: Int) -> Text {
  template.lines()
    .flat_map(line => {
      List.filled_by(if line.has('N') { count } else { 1 }, n => line.replace("N", "{1000 + n}"))
    })
    .join("\n")
}

test "twice as many definitions take about twice the work, whatever is around them" {
  template = each(
    "import aN\ndef gN(): return aN.m()",
    "import aN\nclass C:\n def gN(): return aN.m()",
    "def f():\n def gN(): return gN()",
    "def f():\n aN = 1\n def h():\n  def gN(): return aN",
    "def f():\n aN = 1\n class C:\n  def gN(): return aN",
    "def f():\n global gN\n def gN(): pass",
  )
  expect trial_bytes(expanded(template, 200)) < trial_bytes(expanded(template, 100)) * 5 / 2
}

test "a label warns that decorators and defaults may be missing, where they couldn't be read" {
  expect rebuilt("match a:\n case []: pass\n@d\ndef f(x=1, *a: *T): pass").contains("""
    # VERIFIED: function f
    # Any decorators, defaults or annotations are unchecked and may be missing, since the code around it wasn't recovered.
    def f(x, *a):
    """)
}

// Puts each line inside the one before it, and then a statement that's listed.
fn around_match(heads: [Str]) -> Text {
  var source = ""
  for depth, head in heads + ["match a", "case []"] { source.add("{" ".repeat(depth)}{head}:\n") }
  source + " ".repeat(heads.size + 2) + "pass"
}

test "a module or a class is listed if it could swallow the error of a class's stub" {
  output = rebuilt(around_match(["with a", "for b in c", "class A", "if d", "class B"]))
  expect labels(output)
    == ["NOT RECOVERED: module <module>", "PARTLY RECOVERED: class A", "NOT RECOVERED: class A.B"]
  expect output.contains("Why: its try or with encloses class A.B, which wasn't recovered")
  expect labels(rebuilt(around_match(["class A", "with a", "class B"])))
    == ["PARTLY RECOVERED: module <module>", "NOT RECOVERED: class A", "NOT RECOVERED: class A.B"]
}

test "a stub that can't raise inside a with on import leaves the module partly recovered" {
  source = each(
    around_match(["with a", "def f()"]),
    around_match(["with a", "def f()", "class A"]),
    around_match(["with a", "class A", "def f()"]),
    "with a: pass\n" + around_match(["class A"]),
  )
  expect labels(rebuilt(source))[0] == "PARTLY RECOVERED: module <module>"
}

test "code that only calls a listed function is verified" {
  expect labels(rebuilt("def g():\n with a: f()\n" + around_match(["def f()"])))[1..]
    == ["VERIFIED: function g", "NOT RECOVERED: function f"]
}

test "a module or a class whose flags were damaged doesn't get an async generator's stub" {
  var codes = python.compile_and_load(around_match(["class A"]))
  for edit each in codes { each.flags |= code.Flag.async_generator.bit }
  expect not rebuild(codes).source.contains("yield")
}
