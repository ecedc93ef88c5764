// Another way to write the end of a function, which has the same instructions.
//
// The reader flattens an `else` after a `return`, and reads a final `pass` as a `return`. But in a
// function with a docstring, that changes when None is added to the constants, and so their order.
import ./syntax { Statement }

// Returns a body whose None comes from running off its end.
pub fn run_off(statements: [Statement]) -> List<Statement> {
  body = with_passes(statements)
  if body.last() is not some(:return_value(_)) { return body }
  at = body.find_last_where(is_flattened) else return body
  :branch(test, then, _) = body[at] else panic("only a branch is flattened")
  body[..at] + [:branch(test, then, body[at + 1..])]
}

// The block is the last that the function runs, so it can end with `pass` in place of `return`.
fn with_passes(block: [Statement]) -> List<Statement> {
  for at, statement in block {
    is_last = at == block.size - 1
    match statement {
      :return_value(none | some(:constant(:nothing))) if is_last =>
        return block[..at] + [:bare(:pass)]
      :branch(test, then, otherwise) if is_last or is_flattened(statement) => {
        passing = with_passes(then)
        if not is_last and passing == then { continue }
        return block[..at] + [:branch(test, passing, with_passes(otherwise + block[at + 1..]))]
      }
      else => {}
    }
  }

  block
}

// Says whether what follows this statement could have been its `else`.
fn is_flattened(statement: Statement) -> Bool {
  statement is :branch(_, [.., :return_value(_) | :raise(_, _)], [])
}
