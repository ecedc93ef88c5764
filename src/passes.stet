// Takes out of a body's decoded steps what the compiler added, and marks what it left unsaid.
import ./chains
import ./code { Code }
import ./copied_ends
import ./decoder
import ./finally
import ./steps { Op, Step, Try, index_of }
import ./tries
import ./unwinding

// Running off the end of a body is a jump to the index after the last step.
pub fn steps_of(all: [Code], id: Size) -> List<Step> {
  code = all[id]
  (idioms, cleanups) = decoder.decode(all, id)
  var steps = chains.without_cleanups(idioms, cleanups)
  if not code.handlers.is_empty() {
    steps = finally.without_copies(code, steps)
    steps = unwinding.without_unwinding(code, steps)
    steps = tries.without_implied_ends(tries.with_beginnings(steps))
  }

  steps = copied_ends.without_copied_endings(steps, code.bytecode.size)
  steps.map(step => Step { ..step, op: retargeted(step.op, steps) })
}

fn retargeted(op: Op, steps: [Step]) -> Op {
  match op {
    :jump(offset, is_written) => :jump(index_of(steps, offset), is_written)
    :branch(offset, when, keeps_value) => :branch(index_of(steps, offset), when, keeps_value)
    :next_item(offset, is_async) => :next_item(index_of(steps, offset), is_async)
    :match_error(offset) => :match_error(index_of(steps, offset))
    :begin_try(parts) => :begin_try(Try {
      ..parts,
      body_end: index_of(steps, parts.body_end),
      handlers: index_of(steps, parts.handlers),
      last: index_of(steps, parts.last),
    })
    else => op
  }
}
