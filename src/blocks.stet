// Sequences of statements, and the `if` and `assert` statements among them.
part of reader

// The steps before `end` that make up a block. `follow` is where control goes once it's done, which
// differs from `end` if there's an `else` to jump over.
data Region { end: Size, follow: Size, inside: Loop? = none }

fn Reader.whole_body(self) -> Region { Region { end: @steps.size, follow: @steps.size } }

// The part of a region that ends at `end`.
fn Reader.up_to(self, end: Size, region: Region) -> Region {
  if end == region.end { region } else { Region { ..region, end, follow: @destination(end) } }
}

// Returns where in the region a jump lands. One that goes straight to what follows the region,
// without passing through its end, counts as landing there.
fn Reader.landing(self, target: Size, start: Size, region: Region) -> Size? {
  claim if result is some(at) { start <= at <= region.end }

  if start <= target <= region.end { return target }
  if start <= region.end and @destination(target) == region.follow { region.end } else { none }
}

fn Reader.block(edit self, start: Size, region: Region) -> List<Statement> {
  var statements = List<Statement>(), at = start
  while at < region.end {
    if @op(at) is some(:end_body) { statements = endings.with_last_else(statements) }
    (found, end) = @statement(at, region)
    if end > region.end { fail @stuck(at) }
    if found is some(statement) {
      if @steps[at].shares_line { statements.push(:same_line) }
      if @has_annotations
          and annotated.joined_name(@code(), edit statements, statement) is some(joined) {
        statements.push(joined)
      } else if not is_echo_of_pass(statements, statement) {
        statements.push(statement)
      }
    }

    at = end
  }

  statements
}

// The `pass` of an `if` leaves no NOP, and gives its line to the end of the block around it. That's
// then read as a second `pass`.
fn is_echo_of_pass(earlier: [Statement], statement: Statement) -> Bool {
  statement is :bare(:pass) and earlier.last() is some(:branch(_, [], []))
}

// Returns no statement for steps that the compiler added.
fn Reader.statement(edit self, start: Size, region: Region) -> (Statement?, Size) {
  if @op(start) is some(:nop(_)) and @endless_loop(start, region) is some(found) { return found }

  run = @run(start)
  match (copy @op(run.end), run.stack.items) {
    (some(:branch(_, _, _)), [:value(first)]) => @branching_statement(first, start, run.end, region)
    (some(:next_item(after, is_async)), [:value(source)]) =>
      @for_loop(source, run.end, after, is_async, region)
    (some(:enter(is_async)), [:value(manager)]) =>
      @with_statement(manager, run.end, is_async, region)
    (some(:end_body), []) => (none, start + 1)
    (some(:begin_try(parts)), []) => @try_statement(start, parts, region)
    (some(:jump(target, is_written)), []) =>
      (@jump_statement(start, target, is_written, region), start + 1)

    // This drops a `for` loop's iterator. A `break` at the end of the body needs no jump after it.
    (some(:pop), []) =>
      (if region.is_break(start + 1) { :bare(:break_loop) } else { none }, start + 1)
    else => @simple_statement(run)
  }
}

fn Reader.jump_statement(
  self,
  at: Size,
  target: Size,
  is_written: Bool,
  region: Region,
) -> Statement? {
  is_to_follow = at + 1 == region.end and @destination(target) == region.follow
  if region.is_break(target) { return :bare(:break_loop) }
  if is_to_follow and not is_written { return none }
  if region.inside?.head == target { return :bare(:continue_loop) }

  // A `pass` at the end of a block leaves no NOP, but gives its position to the jump.
  if is_to_follow { return :bare(:pass) }
  if target == @steps.size { return :return_value(none) }
  fail @stuck(at)
}

// `if a: if b:` compiles just as `if a and b:` does, so the longest test is taken.
fn Reader.branching_statement(
  edit self,
  first: Expr,
  start: Size,
  at: Size,
  region: Region,
) -> (Statement, Size) {
  var repeat_distance: Int? = none
  for test in reverse @tests(first, at) {
    if test.kept is not none or test.end > region.end { continue }
    if @while_loop(test, start, region) is some(found) { return found }

    // In `if a: while b and c:`, the `if` gets only the branches that the loop doesn't repeat.
    if @repeat_distance(test, region) is some(distance) {
      repeat_distance = distance
      continue
    }

    if repeat_distance is some(distance) and @is_forward_branch(test.end - 1 + distance) {
      continue
    }

    // `if a in b: assert c` can't be joined into one assertion.
    is_assertion = @op(test.end) is some(:compute(:load_assertion_error))
    if not test.jumps_if.can_be_written(is_assertion) { continue }
    if @landing(test.target, test.end, region) is some(then_end) {
      return @if_statement(test, then_end, region)
    }
  }

  fail @stuck(at)
}

fn Reader.is_forward_branch(self, at: Int) -> Bool {
  @op(at) is some(:branch(target, _, _)) and target > at
}

fn Reader.if_statement(edit self, test: Test, then_end: Size, region: Region) -> (Statement, Size) {
  end = @else_end(test.end, then_end, region)
  whole = @up_to(end, region)
  then = @block(test.end, Region { ..whole, end: then_end })
  if then is [:assertion(:constant(:boolean(false)), message)] and end == then_end {
    return (:assertion(test.jumps_if.written(true), message), end)
  }

  (:branch(test.jumps_if.written(false), then, @block(then_end, whole)), end)
}

// An `else` reaches as far as the block before it jumps. If that block never gets to its own end,
// as when it returns, the `else` is empty and its statements follow the `if`.
fn Reader.else_end(self, start: Size, then_end: Size, region: Region) -> Size {
  var end = then_end
  for step in @steps[start..then_end] {
    :jump(target, is_written) = step.op else continue
    is_continue = is_written and region.inside?.head == target
    if is_continue or region.is_break(target) { continue }
    if @landing(target, start, region) is some(landed) { end = max(end, landed) }
  }

  end
}
