// Takes out of a body's decoded steps what the compiler added, and marks what it left unsaid.
import ./chains
import ./code { Code }
import ./copied_ends
import ./decoder
import ./finally
import ./steps { Index, Offset, Op, Step, Try, end_of, index_of }
import ./tries
import ./unwinding

// Running off the end of a body is a jump to the index after the last step.
pub fn steps_of(all: [Code], id: Size) -> List<Step<Index>> {
  code = all[id]
  (idioms, cleanups) = decoder.decode(all, id)
  var steps = chains.without_cleanups(idioms, cleanups)
  if not code.handlers.is_empty() {
    steps = finally.without_copies(code, steps)
    steps = unwinding.without_unwinding(code, steps)
    steps = tries.without_implied_ends(tries.with_beginnings(steps))
  }

  steps = copied_ends.without_copies(steps, end_of(code))
  steps.map(step => Step {
    op: with_indexes(step.op, steps),
    offset: step.offset,
    handler: step.handler,
    position: step.position,
    shares_line: step.shares_line,
  })
}

fn with_indexes(op: Op<Offset>, steps: [Step<Offset>]) -> Op<Index> {
  match op {
    :jump(offset, is_written) => :jump(index_of(steps, offset), is_written)
    :branch(offset, when, keeps_value) => :branch(index_of(steps, offset), when, keeps_value)
    :next_item(offset, is_async) => :next_item(index_of(steps, offset), is_async)
    :match_error(offset) => :match_error(index_of(steps, offset))
    :begin_try(parts) => :begin_try(Try {
      body_end: index_of(steps, parts.body_end),
      handlers: index_of(steps, parts.handlers),
      last: index_of(steps, parts.last),
      has_own_line: parts.has_own_line,
    })

    // The rest have no target.
    :compute(computation) => :compute(computation)
    :store(place) => :store(place)
    :delete(place) => :delete(place)
    :unpack(count, starred) => :unpack(count, starred)
    :augment(operator) => :augment(operator)
    :duplicate => :duplicate
    :swap(count) => :swap(count)
    :pop => :pop
    :drop_annotation => :drop_annotation
    :nop(is_written) => :nop(is_written)
    :collect => :collect
    :return_value => :return_value
    :raise(count) => :raise(count)
    :import_module(name) => :import_module(name)
    :import_name(name) => :import_name(name)
    :import_star => :import_star
    :enter(is_async) => :enter(is_async)
    :end_with => :end_with
    :handle(is_finally) => :handle(is_finally)
    :reraise => :reraise
    :end_try => :end_try
    :end_body => :end_body
    :unwind(block) => :unwind(block)
    :misplaced => :misplaced
    :unsupported => :unsupported
  }
}
