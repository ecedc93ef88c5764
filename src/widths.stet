// Guesses which statement an instruction came from, by how wide its position is.
//
// Several statements can compile to the same jump, NOP or `return None`. But those instructions get
// the position of their statement, and a statement that's only a keyword is as wide as that word.
// No position has a width in a file without columns.
import ./code { Position }

// `pass` is narrower, and `return` and `continue` are wider.
pub fn is_break(position: Position?) -> Bool { width(position) == "break".size }

// A `return None` is as wide, since its position is that of its None.
pub fn may_be_pass(position: Position?) -> Bool { width(position) == "pass".size }

// A `try` runs over several lines, unlike a `pass`.
pub fn may_be_try(position: Position) -> Bool { width(position) is none }

// Returns none unless the position has columns, and lies on one line.
fn width(position: Position?) -> Int? {
  Position { line, end_line, column, end_column } = try position
  if end_line != line { return none }
  (try end_column) - (try column)
}
