// Leaves out the clean-up that the compiler puts on each way out of a block, so that a `return`, a
// `break` or a `continue` has the same steps there as anywhere else.
import ./code { Code }
import ./steps { Exit, Offset, Op, Step, end_of }
import ./widths

// Returns the exit that these steps begin with, and its number of steps.
pub fn first_exit(code: Code, steps: [Step<Offset>]) -> (Exit, Size)? {
  match steps.first_items(2).map(step => step.op) {
    [:jump(target, _), ..] if target == end_of(code) => (:return_constant(:nothing), 1)
    [:jump(target, _), ..] => (:jump(target), 1)
    [:compute(:load(:constant(constant))), :return_value] => (:return_constant(constant), 2)
    [:unwind(:finally(exit)), ..] => (exit, 1)
    [:return_value, ..] => (:return_value, 1)
    else => none
  }
}

// Only a function can say `return`. Anything else that returns None is a jump to the end.
fn ops_of(exit: Exit, code: Code, is_written: Bool, is_break: Bool) -> List<Op<Offset>> {
  is_return = is_written and not is_break and code.kind() is :function
  match exit {
    :jump(target) => [:jump(target, is_written)]
    :overridden(end_of_try, _) if not is_written => [:jump(end_of_try, false)]
    // It was a `break` or a `continue`, and either will do. A jump to the top is read as one.
    :overridden(_, _) if code.kind() is not :function => [:jump(0, true)]
    :return_constant(:nothing) if not is_return => [:jump(end_of(code), is_written)]
    :return_constant(constant) | :overridden(_, constant) => [
      :compute(:load(:constant(constant))),
      :return_value,
    ]
    :return_value => [:return_value]
  }
}

pub fn without_unwinding(code: Code, steps: [Step<Offset>]) -> List<Step<Offset>> {
  targets = Set.of(steps.filter_map(step => step.op.target()))
  var kept = List<Step<Offset>>(), at = 0
  while at < steps.size {
    if steps[at].op is not :unwind(_) {
      kept.push(steps[at])
      at += 1
      continue
    }

    // The pops drop the iterators of the loops on the way.
    start = at
    while steps.get(at)?.op is some(:unwind(:with_body | :handler(_)) | :pop) { at += 1 }
    (found, count) = first_exit(code, steps[at..]) else {
      kept.extend(steps[start..at])
      continue
    }

    at += count
    has_value = kept.last_where(step => step.op is not :nop(_))?.op is some(:compute(_))
    if has_value {
      kept.push(Step { ..steps[start], op: :return_value, position: kept.last()?.position })
      continue
    }

    is_last = may_end_block(code, steps[start..at], found, steps[at..])
    origin = take_origin(edit kept, steps[start], is_last, targets)
    is_break = widths.is_break(origin.step.position)

    // After a `finally`, a `break` may go straight to an outer loop's head, and it's no `continue`.
    is_threaded = is_break and found is :jump(target) and target < origin.step.offset
    is_written = origin.is_written and not is_threaded

    // Outside a function, a lone NOP before a `finally` that never ends may as well be a `pass`.
    is_pass =
      is_last and not is_break and origin.step.op is :nop(_) and code.kind() is not :function
    exit: Exit = if is_pass and found is :overridden(end, _) { :jump(end) } else { found }
    for op in ops_of(exit, code, is_written, is_break) { kept.push(Step { ..origin.step, op }) }
  }

  kept
}

// A block that runs to its end leaves just before its handler. The compiler may copy the end of an
// `except` to there, but no other block's.
fn may_end_block(code: Code, way_out: [Step<Offset>], exit: Exit, rest: [Step<Offset>]) -> Bool {
  if way_out[1..].any(step => step.op is :unwind(:with_body | :finally(_))) { return false }
  if way_out[0].op is :unwind(:finally(_)) { return rest.first()?.op is some(:handle(true)) }

  // The end of a `with` leads to the same place as an exception that it swallows.
  [Step { op: :end_with, offset, .. }, ..] = rest else return false
  if exit is :jump(target) and target > offset { return true }
  next = rest[1..].find_where(step => step.op is not :unwind(:handler(_))) else return false
  first_exit(code, rest[1 + next..])?.0 == exit
}

// The step that an exit takes the place of, and whether that's a statement or just a block's end.
data Origin { step: Step<Offset>, is_written: Bool }

// A handler's clean-up has the line of the statement that leaves it. Any other has a line of its
// own, so that statement leaves a NOP before it, or else a pop. This takes that away.
fn take_origin(
  edit kept: List<Step<Offset>>,
  first: Step<Offset>,
  is_last: Bool,
  targets: Set<Offset>,
) -> Origin {
  if first.op is :unwind(:handler(is_written)) { return Origin { step: first, is_written } }

  block_end = Origin { step: Step { ..first, position: kept.last()?.position }, is_written: false }
  if targets.has(first.offset) { return block_end }

  last = copy kept.last() else return block_end
  is_own_pop =
    last.op is :pop and last.line() is some(line) and line != kept.get(kept.size - 2)?.line()
  if last.op is not :nop(_) and not is_own_pop {
    return Origin { step: Step { ..block_end.step, shares_line: true }, is_written: not is_last }
  }

  // At the end of a `with`, a `pass` differs from a way out in that nothing guards its NOP.
  if is_last and last.handler is none {
    if last.op is :nop(false) {
      kept[kept.size - 1].op = :end_body
      return block_end
    }

    if first.op is :unwind(:with_body) { return block_end }
  }

  _ = kept.pop()
  Origin { step: last, is_written: true }
}
