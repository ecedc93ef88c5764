// Other ways to write the end of a block, which do the same.
//
// The reader flattens an `else` after a `return`, and reads a final `pass` as a `return`. But in a
// function with a docstring, that changes when None is added to the constants, and so their order.
// And at the end of a `try` or a `with`, an `else` leaves a NOP.
import ./syntax { Handler, Statement }

// Returns a body whose None comes from running off its end.
pub fn run_off(statements: [Statement]) -> List<Statement> {
  body = with_passes(statements)
  if body.last() is not some(:return_value(_)) { return body }
  at = body.find_last_where(is_flattened) else return body
  :branch(test, then, _) = body[at] else panic("only a branch is flattened")
  body[..at] + [:branch(test, then, body[at + 1..])]
}

// The block is the last that the function runs, so it can end with `pass` in place of `return`.
fn with_passes(block: [Statement]) -> List<Statement> {
  for at, statement in block {
    is_last = at == block.size - 1
    match statement {
      :return_value(none | some(:constant(:nothing))) if is_last =>
        return block[..at] + [:bare(:pass)]
      :branch(test, then, otherwise) if is_last or is_flattened(statement) => {
        passing = with_passes(then)
        if not is_last and passing == then { continue }
        return block[..at] + [:branch(test, passing, with_passes(otherwise + block[at + 1..]))]
      }
      :try_block(body, handlers, otherwise, []) if is_last => {
        guarded = if otherwise.is_empty() { with_passes(body) } else { body }
        passing = handlers.map(each => Handler { ..each, body: with_passes(each.body) })
        return block[..at] + [:try_block(guarded, passing, with_passes(otherwise), [])]
      }
      else => {}
    }
  }

  block
}

// Says whether what follows this statement could have been its `else`.
fn is_flattened(statement: Statement) -> Bool {
  statement is :branch(_, [.., :return_value(_) | :raise(_, _)], [])
}

// Makes the last statements the `else` of the nearest one that can only go on to them in that way.
pub fn with_last_else(block: [Statement]) -> List<Statement> {
  for at, statement in reverse block {
    is_only_way = match statement {
      :branch(_, then, _) => not can_finish(then)
      :while_loop(_, body, _) | :for_loop(_, _, body, _, _) => not can_break(body)
      else => false
    }

    if is_only_way and with_else(statement, block[at + 1..]) is some(joined) {
      return block[..at] + [joined]
    }
  }

  block
}

pub fn with_else(statement: Statement, otherwise: [Statement]) -> Statement? {
  match statement {
    :branch(test, then, []) => :branch(test, then, otherwise)
    :while_loop(test, body, []) => :while_loop(test, body, otherwise)
    :for_loop(target, source, body, [], is_async) =>
      :for_loop(target, source, body, otherwise, is_async)
    else => none
  }
}

pub fn can_finish(block: [Statement]) -> Bool {
  last = block.last() else return true
  match last {
    :return_value(_) | :raise(_, _) | :bare(:break_loop | :continue_loop) => false
    :assertion(:constant(:boolean(false)), _) => false
    :branch(_, then, otherwise) => can_finish(then) or can_finish(otherwise)
    :while_loop(:constant(_), body, _) => can_break(body)
    :while_loop(_, body, otherwise) | :for_loop(_, _, body, otherwise, _) =>
      can_break(body) or can_finish(otherwise)
    :try_block(body, handlers, otherwise, final) => can_finish(final)
      and ((can_finish(body) and can_finish(otherwise))
        or handlers.any(each => can_finish(each.body)))
    else => true
  }
}

// Says whether a block has a `break` for the loop around it.
fn can_break(block: [Statement]) -> Bool {
  block.any(statement => match statement {
    :bare(:break_loop) => true
    :while_loop(_, _, otherwise) | :for_loop(_, _, _, otherwise, _) => can_break(otherwise)
    else => statement.blocks().any(inner => can_break(inner))
  })
}
