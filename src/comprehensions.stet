// Comprehensions. Each is a function of its own, which is called with its first iterable.
part of reader

fn Reader.comprehension_body(edit self) -> Expr {
  kind = Comprehension.all.first_where(each => each.code_name == @code().name)
    else panic("it's known to be a comprehension by its name")
  var clauses = List<Clause>(), run = @run(0)
  while @op(run.end) is some(:next_item(exit, is_async)) {
    source = run.stack.pop() catch Misfit(_) { fail @stuck(run.end) }
    (target, start) = @target_on_any_line(run.end + 1)
    run = @run(start)

    var filter: Expr? = none
    if run.stack.items is [:value(first)] and @op(run.end) is some(:branch(_, _, _)) {
      test =
        @tests(first, run.end).last_where(each => each.target == exit - 1) else fail @stuck(run.end)
      filter = test.jumps_if.written(false)
      run = @run(test.end)
    }

    clauses.push(Clause { target, source, filter, is_async })
  }

  elements: List<Expr> = match (kind, run.stack.items) {
    (:generator, [:value(:suspend(:give, given))]) => [given else :constant(:nothing)]
    (:dictionary, [:value(key), :value(value)]) => [key, value]
    (:list | :set, [:value(item)]) => [item]
    else => fail @stuck(run.end)
  }

  if clauses.is_empty() { fail @stuck(run.end) }
  :comprehension(kind, elements, clauses)
}

// A filter jumps straight back to its loop's head if it's on the line of the last comparison, and
// otherwise to the jump that closes the loop. So a comparison after one of those starts a line.
fn filter_on_new_line(steps: [Step<Index>]) -> Size? {
  last = try steps.find_last_where(step => {
    step.op is :branch(target, _, false)
      and steps.get(target)?.op is some(:jump(head, _))
      and head < target
  })

  for at in last + 1..steps.size {
    if steps[at - 1].op is :compute(:compare(_)) and steps[at].op is :branch(_, _, false) {
      return at
    }
  }

  none
}

// Sends every filter to the jump that closes its loop, so that they can be read as one test.
fn with_filters_forward(steps: [Step<Index>]) -> List<Step<Index>> {
  steps.map(step => {
    :branch(head, when, keeps_value) = step.op else return step
    some(:next_item(exit, _)) = steps.get(head)?.op else return step
    if keeps_value or exit <= head {
      step
    } else {
      Step { ..step, op: :branch(exit - 1, when, false) }
    }
  })
}

fn Stack.call_comprehension(edit self) {
  source = @pop()
  :comprehension(:comprehension(kind, elements, inner)) = @pop_item() else fail Misfit {}
  var clauses = inner
  clauses[0].source = source
  @push(:comprehension(kind, elements, clauses))
}
