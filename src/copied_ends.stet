// The compiler copies the end of a body, or of a `finally`, in place of each jump to it. The copies
// have been decoded as jumps again, and this leaves out those that say nothing about the source.
import ./steps { Offset, Op, Step }

// Each branch that goes to the end of the body gets a copy of that end, along with a pop if it
// keeps a value, as in a final `a and b()`. Keeps one of each run of copies, and none of the last.
// The end of a `finally` is copied in the same way.
pub fn without_copies(steps: [Step<Offset>], end: Offset) -> List<Step<Offset>> {
  ends = Set.of(steps.filter(step => step.op is :end_try).map(step => step.offset) + [end])
  joins = Set.of(steps.filter_map(step => if step.op is :branch(target, _, true) {
    target
  } else {
    none
  }))

  var kept = List<Step<Offset>>()
  for step in steps {
    if step.op is :pop
        and joins.has(step.offset)
        and kept is [.., Step { op: :pop, .. }, last]
        and is_jump_to_end(last.op, ends) {
      kept.truncate(kept.size - 2)
    }

    if is_jump_to_end(step.op, ends) and kept.last()?.op == step.op { _ = kept.pop() }
    kept.push(step)
  }

  if kept.last()?.op == Op.jump(end, false) { _ = kept.pop() }
  kept
}

fn is_jump_to_end(op: Op<Offset>, ends: Set<Offset>) -> Bool {
  op is :jump(target, false) and ends.has(target)
}
