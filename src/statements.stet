// Statements that have no branches.
part of reader

const max_import_level = 255

// Reads the statement that uses up a run's values, and returns the step after it too.
fn Reader.simple_statement(edit self, take run: Run) -> (Statement, Size) {
  var stack = take run.stack
  at = run.end
  (statement, end) = @finish_statement(edit stack, at) catch Misfit(_) { fail @stuck(at) }
  if not stack.items.is_empty() { fail @stuck(at) }
  (statement, end)
}

fn Reader.finish_statement(edit self, edit stack: Stack, at: Size) -> (Statement, Size) {
  op = copy @op(at) else fail Misfit {}
  match op {
    :nop(_) if stack.items is [:value(_)] and @op(at + 1) is some(:return_value) =>
      (:return_value(@value_before_nop(stack.pop(), at)), at + 2)
    :nop(_) => (:bare(:pass), at + 1)
    :pop | :drop_annotation => (:evaluate(stack.pop()), at + 1)
    :return_value => (@return_statement(stack.pop()), at + 1)
    :delete(place) => (:delete(stack.pop_place(place)), at + 1)
    :store(_) | :unpack(_, _) => @assignment(edit stack, at)
    :duplicate => @chained_assignment(stack.pop(), at)
    :import_module(name) => @import_statement(edit stack, name, at + 1)
    :augment(operator) => {
      value = stack.pop()
      (:augment(stack.pop(), operator, value), at + 1)
    }
    :swap(count) => {
      values = stack.pop_many(count)
      (targets, end) = @targets(at + 1, count)
      (:assign([:display(:tuple, targets)], :display(:tuple, values)), end)
    }
    // This is `assert False`, unless the `if` around it supplies a test.
    :raise(1) if stack.items is [:assertion_error(_)] => {
      :assertion_error(message) = stack.pop_item() else fail Misfit {}
      (:assertion(:constant(:boolean(false)), message), at + 1)
    }
    :raise(count) => {
      cause: Expr? = if count == 2 { stack.pop() } else { none }
      error: Expr? = if count > 0 { stack.pop() } else { none }
      (:raise(error, cause), at + 1)
    }
    else => fail Misfit {}
  }
}

// `return` and `return None` compile alike, so this follows the function's other returns.
fn Reader.return_statement(self, take value: Expr) -> Statement {
  :return_value(if @returns_values { value } else { unless_none(value) })
}

// Leaving a block puts a NOP before a `return` whose value ends with a jump, or on another line.
fn Reader.value_before_nop(self, take value: Expr, nop: Size) -> Expr {
  is_on_its_line = @sources.has(nop) or @steps[nop - 1].line() == @steps[nop].line()
  if is_on_its_line { value } else { :on_new_line(value) }
}

fn Stack.pop_place(edit self, place: Place) -> Expr {
  match place {
    :variable(name) => :name(name)
    :attribute(name) => :attribute(@pop(), name)
    :subscript => {
      index = @pop()
      :subscript(@pop(), index)
    }
  }
}

fn Reader.assignment(edit self, edit stack: Stack, at: Size) -> (Statement, Size) {
  if stack.items is [:definition(_)] and @op(at) is some(:store(:variable(_))) {
    :definition(definition) = stack.pop_item() else fail Misfit {}
    return (:define(definition), at + 1)
  }

  (target, end) = @finish_target(edit stack, at)
  if stack.items.size == 1 { return @single_assignment(target, stack.pop(), end) }

  // For `a, b = x, y` with local variables, the compiler stores from right to left.
  values = stack.pop_many(max(stack.items.size, 2))
  (others, last_end) = @targets(end, values.size - 1)
  (:assign([:display(:tuple, others.reversed() + [target])], :display(:tuple, values)), last_end)
}

// `after` is the step after the store, where an annotation may follow.
fn Reader.single_assignment(
  edit self,
  take target: Expr,
  take value: Expr,
  after: Size,
) -> (Statement, Size) {
  may_follow = @has_annotations and annotated.is_dropped_for(target) and not @sources.has(after)
  if may_follow and @value(after) is some(next) and @op(next.end) is some(:drop_annotation) {
    return (:annotate(target, next.expr, value), next.end + 1)
  }

  (assign([target], value), after)
}

fn Reader.chained_assignment(edit self, take value: Expr, start: Size) -> (Statement, Size) {
  var targets = List<Expr>(), at = start
  loop {
    if @op(at) is some(:compute(:walrus(name))) {
      targets.push(:name(name))
      at += 1
      continue
    }

    is_last = @op(at) is not some(:duplicate)
    (target, end) = @target(if is_last { at } else { at + 1 })
    targets.push(target)
    if is_last { return (assign(targets, value), end) }
    at = end
  }
}

// `a = b = x` compiles just as `b = (a := x)` does, and is far more likely.
fn assign(take targets: List<Expr>, take value: Expr) -> Statement {
  match take value {
    :walrus(name, inner) => assign([Expr.name(name)] + targets, inner)
    other => :assign(targets, other)
  }
}

// Reads what a value that's already on the stack is assigned to.
fn Reader.target(edit self, start: Size) -> (Expr, Size) {
  var run = @run(start)
  found = @finish_target(edit run.stack, run.end) catch Misfit(_) { fail @stuck(run.end) }
  if not run.stack.items.is_empty() { fail @stuck(run.end) }
  found
}

// In an `async for` or an `async with`, a target that's below the statement's first line has a NOP
// before it.
fn Reader.target_on_any_line(edit self, start: Size) -> (Expr, Size) {
  if @op(start) is not some(:nop(_)) { return @target(start) }

  (target, end) = @target(start + 1)
  (:on_new_line(target), end)
}

fn Reader.targets(edit self, start: Size, count: Int) -> (List<Expr>, Size) {
  var targets = List<Expr>(), at = start
  for _ in 0..count {
    (target, end) = @target(at)
    targets.push(target)
    at = end
  }

  (targets, at)
}

fn Reader.finish_target(edit self, edit stack: Stack, at: Size) -> (Expr, Size) {
  match copy @op(at) {
    some(:store(place)) => (stack.pop_place(place), at + 1)
    some(:unpack(count, starred)) => {
      (plain, end) = @targets(at + 1, count)
      var items = plain
      if starred is some(nth) { items[nth] = :starred(copy items[nth]) }
      (:display(:tuple, items), end)
    }
    else => fail Misfit {}
  }
}

fn Reader.import_statement(self, edit stack: Stack, module: Str, start: Size) -> (Statement, Size) {
  [:constant(:integer(digits)), wanted] = stack.pop_many(2) else fail Misfit {}
  if wanted is :constant(:nothing) { return @import_module(module, start) }

  // Each level is printed as a dot, so one damaged byte could call for gigabytes of them.
  level = digits.parse_digits(16) else fail Misfit {}
  if level > max_import_level { fail Misfit {} }

  from: Text? = if module.is_empty() { none } else { module }
  if @op(start) is some(:import_star) {
    return (:import_from(from, [Alias { name: "*" }], level), start + 1)
  }

  var aliases = List<Alias>(), at = start
  while @op(at) is some(:import_name(name)) and @op(at + 1) is some(:store(:variable(bound))) {
    aliases.push(Alias { name, bound_as: if bound == name { none } else { bound } })
    at += 2
  }

  if @op(at) is not some(:pop) { fail Misfit {} }
  (:import_from(from, aliases, level), at + 1)
}

// `import a.b` stores the package a, and `import a.b as c` goes down to the module b first.
fn Reader.import_module(self, module: Str, start: Size) -> (Statement, Size) {
  var at = start
  while @op(at) is some(:import_name(_)) { at += 1 }
  some(:store(:variable(bound))) = @op(at) else fail Misfit {}
  is_plain = at == start and bound == module.cut('.').0
  alias = Alias { name: module, bound_as: if is_plain { none } else { bound } }
  (:import_modules([alias]), if at == start { at + 1 } else { at + 2 })
}
