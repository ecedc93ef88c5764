// Runs of branches, and the expressions that they make: `and`, `or` and `a if b else c`.
part of reader

// An expression, and the step after it.
data Value { expr: Expr, end: Size }

// Steps that either jump to `target` or go on to `end`.
data Test {
  start: Size,
  end: Size,
  target: Size,
  jumps_if: Condition,
  kept: Bool?,  // If the jump leaves the value on the stack, this is whether that's true or false.
}

fn Reader.is_loop_head(self, at: Size) -> Bool {
  @sources.to(at).last() is some(source) and source >= at
}

// Follows forward jumps to where something happens.
fn Reader.destination(self, start: Size) -> Size {
  var at = start
  while @op(at) is some(:jump(target, _)) and target > at { at = target }
  at
}

// Reads one whole expression, if that's what starts here.
fn Reader.value(edit self, start: Size) -> Value? {
  var run = @run(start) catch Stuck(_) { return none }
  expr = run.stack.pop() catch Misfit(_) { return none }
  if run.stack.items.is_empty() { Value { expr, end: run.end } } else { none }
}

fn Reader.single_test(self, start: Size, take value: Value) -> Test? {
  some(:branch(target, when, keeps_value)) = @op(value.end) else return none
  holds =
    Condition.holds(if @line_break == value.end { :on_new_line(value.expr) } else { value.expr })
  Test {
    start,
    end: value.end + 1,
    target,
    jumps_if: if when { holds } else { holds.negated() },
    kept: if keeps_value { when } else { none },
  }
}

// Returns each way to read the branch at `at`, and those that follow it, as one test. The shortest
// comes first. `first` is the value that the branch looks at.
fn Reader.tests(edit self, first: Expr, at: Size) -> List<Test> {
  var pending: List<Test> = [@single_test(at, Value { expr: first, end: at }) else return []]
  var whole = copy pending
  loop {
    start = pending[pending.size - 1].end
    if @is_loop_head(start) or @sources.is_entered(start, at) { return whole }
    var test = @next_test(edit pending, start) else return whole
    while pending.last() is some(earlier) and @merged(earlier, test) is some(both) {
      test = both
      _ = pending.pop()
    }

    if pending.is_empty() { whole.push(test) }
    pending.push(test)
  }
}

fn Reader.next_test(edit self, edit pending: List<Test>, start: Size) -> Test? {
  if @op(start) is some(:jump(after, _)) { return @conditional_test(edit pending, after) }

  value = try @value(start)
  if @sources.is_entered(value.end, start) { none } else { @single_test(start, value) }
}

// In `if (a if c else b):`, the tests of c and a are followed by a jump over the test of b.
fn Reader.conditional_test(edit self, edit pending: List<Test>, after: Size) -> Test? {
  then = try pending.pop()
  chooser = try pending.pop()
  if chooser.target != then.end + 1 or chooser.kept is not none or then.kept is not none {
    return none
  }

  value = try @value(chooser.target)
  otherwise = try @tests(value.expr, value.end).first_where(test => {
    test.target == then.target and @destination(test.end) == @destination(after)
  })

  jumps_if = condition.choose(chooser.jumps_if.negated(), then.jumps_if, otherwise.jumps_if)
  Test { ..otherwise, start: chooser.start, jumps_if }
}

fn Reader.merged(self, first: Test, second: Test) -> Test? {
  if @sources.is_entered(second.start, first.start) { return none }

  jumps_if = if first.target == second.target and first.kept == second.kept {
    condition.join(:either, first.jumps_if, second.jumps_if)
  } else if first.target == second.end and first.kept is none {
    condition.join(:both, first.jumps_if.negated(), second.jumps_if)
  } else {
    return none
  }

  Test { ..second, start: first.start, jumps_if }
}

// Reads the expression that the branch at `at` belongs to. Returns none if it belongs to a
// statement, or to an expression that started earlier. Each branch is tried as the start of a test
// and as a part of earlier ones, which would take exponential time if the answer weren't kept.
fn Reader.branching_value(edit self, first: Expr, at: Size) -> Value? {
  if @branching_values.get(at) is some(known) { return known }

  var found: Value? = none
  for test in @tests(first, at) {
    if @sources.is_entered(test.end, at) or test.target <= test.end { continue }
    found = if test.kept is some(kept) { @short_circuit(test, kept) } else { @conditional(test) }
    if found is not none { break }
  }

  @branching_values[at] = found
  found
}

fn Reader.short_circuit(edit self, test: Test, kept: Bool) -> Value? {
  rest = try @value(test.end)
  if @destination(rest.end) != @destination(test.target) { return none }
  logic: Logic = if kept { :either } else { :both }
  expr = condition.chain(logic, test.jumps_if.written(kept), rest.expr)

  // The compiler would have skipped the branch that this lands on, had they been on the same line.
  is_apart = @op(test.target) is some(:branch(_, _, true))
  Value { expr: if is_apart { :on_new_line(expr) } else { expr }, end: rest.end }
}

fn Reader.conditional(edit self, test: Test) -> Value? {
  some(:jump(after, _)) = copy @op(test.target - 1) else return none
  if after <= test.target or @sources.is_entered(test.target, test.start) { return none }

  then = try @value(test.end)
  if then.end != test.target - 1 { return none }
  otherwise = try @value(test.target)
  if @destination(otherwise.end) != @destination(after) { return none }
  Value {
    expr: :conditional(test.jumps_if.written(false), then.expr, otherwise.expr),
    end: otherwise.end,
  }
}
