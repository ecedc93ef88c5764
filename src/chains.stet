// Makes a chained comparison, such as `a < b < c`, a straight line of steps.
import ./steps { Offset, Step, index_of }

// The instruction that tidies up when a chained comparison turns out false partway through.
pub data Cleanup { offset: Offset, is_in_test: Bool }

// Leaves out each cleanup and the jump over it.
pub fn without_cleanups(steps: [Step<Offset>], cleanups: [Cleanup]) -> List<Step<Offset>> {
  var dropped = Set<Int>()
  for cleanup in cleanups {
    at = index_of(steps, cleanup.offset)
    var first = at - 1, last = at - 1
    if cleanup.is_in_test {
      // Either jump may have become a copy of a handler's end.
      while steps.get(first - 1)?.op is some(:unwind(_)) { first -= 1 }
      last = if steps.get(first - 1)?.op is some(:branch(_, false, _)) { at + 1 } else { at }
      while steps.get(last)?.op is some(:unwind(_)) { last += 1 }
    }

    for index in first..=last { dropped.add(index) }
  }

  var kept = List<Step<Offset>>()
  for index, step in steps {
    if not dropped.has(index) or step.op is :unsupported { kept.push(step) }
  }

  kept
}
