// Statements that have no branches.
part of reader

// Reads the statement that uses up a run's values, and returns the step after it too.
fn Reader.simple_statement(edit self, take run: Run) -> (Statement, Size) {
  var stack = take run.stack
  at = run.end
  (statement, end) = @finish_statement(edit stack, at) catch Misfit(_) { fail @stuck(at) }
  if not stack.items.is_empty() { fail @stuck(at) }
  (statement, end)
}

fn Reader.finish_statement(edit self, edit stack: Stack, at: Size) -> (Statement, Size) {
  op = copy @op(at) else fail Misfit {}
  match op {
    :nop => (:bare(:pass), at + 1)
    :pop => (:evaluate(stack.pop()), at + 1)
    :store(:variable(name)) => (:assign([:name(name)], stack.pop()), at + 1)
    else => fail Misfit {}
  }
}
