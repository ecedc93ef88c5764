// `for` and `while` loops.
part of reader

// `continue` jumps to `head`. `exit` is the step after the loop's last, so only a `break` jumps to
// it or past it, or straight on to the head of a loop around it.
data Loop { head: Size, exit: Size }

fn Region.is_break(self, target: Size) -> Bool {
  @inside is some(current) and (target >= current.exit or target < current.head)
}

// The last step in the region that jumps back to `head`.
fn Reader.last_return_to(
  self,
  head: Size,
  region: Region,
  is_wanted: fn(Op<Index>) -> Bool,
) -> Size? {
  @sources.to(head).last_where(at => head <= at < region.end and is_wanted(@steps[at].op))
}

// A loop's `else` is whatever a `break` jumps over.
fn Reader.loop_else(edit self, start: Size, exit: Size, region: Region) -> (List<Statement>, Size) {
  end = @else_end(start, exit, region)
  (@block(exit, @up_to(end, region)), end)
}

fn Reader.for_loop(
  edit self,
  source: Expr,
  head: Size,
  after: Size,
  is_async: Bool,
  region: Region,
) -> (Statement, Size) {
  (target, start) = @target_on_any_line(head + 1)
  exit = @landing(after, start, region) else fail @stuck(head)
  body = @block(start, Region { end: exit, follow: head, inside: Loop { head, exit } })
  (otherwise, end) = @loop_else(start, exit, region)

  // A body that's only `pass` compiles as `continue` does.
  is_empty = body is [:bare(:continue_loop)]
  (:for_loop(target, source, if is_empty { [] } else { body }, otherwise, is_async), end)
}

// The compiler writes a `while` loop's test twice: before the body, and again after it. The second
// is left out if the body never gets to its end.
fn Reader.while_loop(edit self, test: Test, head: Size, region: Region) -> (Statement, Size)? {
  var body_end = try @landing(test.target, test.end, region)
  exit = body_end
  if @repeat_distance(test, region) is not none {
    body_end = try Size.of(exit - (test.end - head))
    if body_end < test.end or not @is_copy(head, test.end, body_end) { return none }
  } else if @last_return_to(head, Region { ..region, end: exit }, op => op is :jump(_, _)) is none {
    return none
  }

  body = if body_end == test.end {
    on_one_line([])
  } else {
    @while_body(test.end, body_end, Loop { head, exit })
  }

  (otherwise, end) = @loop_else(test.end, exit, region)
  (:while_loop(test.jumps_if.written(false), body, otherwise), end)
}

// If a `while` loop's body follows this test, returns how much later the test's last branch recurs.
fn Reader.repeat_distance(self, test: Test, region: Region) -> Int? {
  (try @last_return_to(test.end, region, op => op is :branch(_, _, _))) + 1 - test.end
}

// Says whether the steps at `other` compute the same values as those from `start` to `end`.
fn Reader.is_copy(self, start: Size, end: Size, other: Size) -> Bool {
  for nth, step in @steps[start..end] {
    twin = @steps[other + nth].op
    if step.op != twin and (step.op.target() is none or twin.target() is none) { return false }
  }

  true
}

// `while True` is a NOP. A `continue` jumps back to that, and the end of the body to the next step.
fn Reader.endless_loop(edit self, head: Size, region: Region) -> (Statement, Size)? {
  closing = @last_return_to(head + 1, region, op => op is :jump(_, _))
  exit = if closing is some(last) { last + 1 } else { try @exit_of_unclosed_loop(head, region) }
  body = @while_body(head + 1, closing else exit, Loop { head, exit })
  (:while_loop(:constant(constant_order.endless_test(@code(), @steps, head)), body, []), exit)
}

// If a body never gets to its end, only a `break` can show where that is.
fn Reader.exit_of_unclosed_loop(self, head: Size, region: Region) -> Size? {
  last = try @last_return_to(head, region, op => op is :jump(_, _))
  for step in @steps[head..last] {
    if step.op is :jump(target, true) and last < target <= region.end { return target }
  }

  if last + 1 < region.end and @op(last + 1) is some(:nop(_)) { return last + 2 }

  // Any later `break` can be read as a jump over an `else`, unless it leaves a `try` or a `with`.
  has_handler = @steps[last..region.end].any(step => step.op is :end_try | :end_with)
  if has_handler { @first_break(last, region) else region.end } else { region.end }
}

// Returns where the first `break` after `start` goes, apart from those of loops that begin later.
fn Reader.first_break(self, start: Size, region: Region) -> Size? {
  for at in start + 1..region.end {
    if not widths.is_break(@steps[at].position) { continue }
    exit = match @steps[at].op {
      :nop(true) => at + 1
      :jump(target, true) if at < target <= region.end => target
      else => continue
    }

    is_nested = @steps[start..at].any(step => step.op is :next_item(after, _) and after > at)
      or @steps[at..exit].any(step => step.op.target() is some(back) and start < back <= at)
    if not is_nested { return exit }
  }

  none
}

fn Reader.while_body(edit self, start: Size, end: Size, current: Loop) -> List<Statement> {
  var body = @block(start, Region { end, follow: end, inside: current })

  // A `break` that would only jump to the next step is a NOP.
  if end == current.exit and body.last() is some(:bare(:pass)) {
    body[body.size - 1] = :bare(:break_loop)
  }

  body
}
