import ./python
import ./rebuild

// Returns what's printed for the compiled form of this source.
pub fn rebuilt(source: Str) -> Text { rebuild.rebuild(python.compile_and_load(source)).source }

pub fn without_comments(source: Str) -> Text {
  source.lines().filter(line => not line.is_blank() and not line.trim().starts_with("#")).join("\n")
}

// Expects the whole module to be verified, and to be printed as `expected`.
pub fn expect_rebuilt_as(source: Str, expected: Str) {
  accepted = rebuild.rebuild(python.compile_and_load(source))
  expect without_comments(accepted.source) == expected
  expect accepted.statuses.all(status => status == :verified)
}

pub fn expect_round_trip(source: Str) { expect_rebuilt_as(source, source) }

// Tries a block at the end of a function, where the compiler copies its implicit return into each
// branch, and with a statement after it.
pub fn expect_block(block: Str) {
  indented = block.lines().map(line => "    {line}").join("\n")
  keyword = if block.contains("async ") { "async def" } else { "def" }
  expect_round_trip("{keyword} f(a, b):\n{indented}" + each("", "\n    done()"))
}
