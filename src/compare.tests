import ./code as codes
import ./python

// Compares the first function of each module.
fn compare(a: Str, b: Str) -> Difference? {
  (first, second) = (python.compile_and_load(a), python.compile_and_load(b))
  family_difference(codes.family(first, 1), codes.family(second, 1))
}

test "line positions and the order of a set are ignored" {
  expect compare("def f(a): return g(a)", "\n\ndef f(a):\n\n  return g(\n a)") is none
  expect compare("def f(a): return a in \{1, 9, 'x'}", "def f(a): return a in \{'x', 9, 1}") is none
}

test compare {
  "def f(a): return a + 1", "def f(a): return a - 1"         => :instructions
  "def f(a): g()", "def f(a):\n pass\n g()"                  => :instructions
  "def f(a): return 1", "def f(a): return True"              => :constants
  "def f(a): return 0.0", "def f(a): return -0.0"            => :constants
  "def f(a): 'one'", "def f(a): 'two'"                       => :constants
  "def f(a): return lambda: 1", "def f(a): return lambda: 2" => :constants
  "def f(a): return a.x", "def f(a): return a.y"             => :names
  "def f(a): return a", "def f(b): return b"                 => :names
  "def f(a): return a", "def g(a): return a"                 => :names
  "def f(a): return a", "def f(*a): return a"                => :signature
  "def f(a): return a", "def f(a, /): return a"              => :signature
  "def f(a): return a", "def f(*, a): return a"              => :signature
  "def f(a): yield a", "def f(a): yield a; yield a"          => :instructions
  "def f(a): return a", "async def f(a): return a"           => :instructions
}

test "the same instructions with other handlers are different" {
  original = python.compile_and_load("try: f()\nexcept: g()")[0]
  expect difference(original, Code { ..original, exception_table: [] }) == :exception_table
}

test "what a description loses is still compared" {
  original = python.compile_and_load("x = b'ab'")[0]
  shortened = python.compile_and_load("x = b'a'")[0]
  expect difference(Code { ..original, constants: shortened.constants }, shortened) == :fingerprint
}
