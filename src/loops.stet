// `for` and `while` loops.
part of reader

// `continue` jumps to `head`. `exit` is the step after the loop's last, so only a `break` jumps to
// it or past it.
data Loop { head: Size, exit: Size }

fn Region.is_break(self, target: Size) -> Bool {
  @inside is some(current) and target >= current.exit
}

// The last step in the region that jumps back to `head`.
fn Reader.last_return_to(self, head: Size, region: Region, is_wanted: fn(Op) -> Bool) -> Size? {
  (try @sources.get(head)).last_where(at => head <= at < region.end and is_wanted(@steps[at].op))
}

// Reads a loop's body, and its `else`, which is whatever a `break` jumps over.
fn Reader.loop_blocks(
  edit self,
  start: Size,
  body: Region,
  exit: Size,
  region: Region,
) -> (List<Statement>, List<Statement>, Size) {
  end = @else_end(start, exit, region)
  (@block(start, body), @block(exit, @up_to(end, region)), end)
}

fn Reader.for_loop(
  edit self,
  source: Expr,
  head: Size,
  after: Size,
  region: Region,
) -> (Statement, Size) {
  (target, start) = @target(head + 1)
  exit = @landing(after, start, region) else fail @stuck(head)
  inside = Region { end: exit, follow: head, inside: Loop { head, exit } }
  (body, otherwise, end) = @loop_blocks(start, inside, exit, region)

  // A body that's only `pass` compiles as `continue` does.
  is_empty = body is [:bare(:continue_loop)]
  (:for_loop(target, source, if is_empty { [] } else { body }, otherwise), end)
}

// The compiler writes a `while` loop's test twice: before the body, and again after it. The second
// is left out if the body never gets to its end.
fn Reader.while_loop(edit self, test: Test, head: Size, region: Region) -> (Statement, Size)? {
  var body_end = try @landing(test.target, test.end, region)
  exit = body_end
  if @is_repeated_test_target(test.end, region) {
    body_end = try Size.of(exit - (test.end - head))
    if body_end < test.end or not @is_copy(head, test.end, body_end) { return none }
  } else if @last_return_to(head, Region { ..region, end: exit }, op => op is :jump(_, _)) is none {
    return none
  }

  inside = Region { end: body_end, follow: body_end, inside: Loop { head, exit } }
  (body, otherwise, end) = @loop_blocks(test.end, inside, exit, region)
  (:while_loop(test.jumps_if.written(false), body, otherwise), end)
}

fn Reader.is_repeated_test_target(self, at: Size, region: Region) -> Bool {
  @last_return_to(at, region, op => op is :branch(_, _, _)) is not none
}

// Says whether the steps at `other` compute the same values as those from `start` to `end`.
fn Reader.is_copy(self, start: Size, end: Size, other: Size) -> Bool {
  for nth, step in @steps[start..end] {
    twin = @steps[other + nth].op
    if step.op != twin and (step.op.target() is none or twin.target() is none) { return false }
  }

  true
}

// `while True` is a NOP. A `continue` jumps back to that, and the end of the body to the next step.
fn Reader.endless_loop(edit self, head: Size, region: Region) -> (Statement, Size)? {
  var body_end = region.end, exit = region.end
  if @last_return_to(head + 1, region, op => op is :jump(_, _)) is some(last) {
    body_end = last
    exit = last + 1
  } else {
    // The body never gets to its end, so only a `break` can show where that is.
    last = try @last_return_to(head, region, op => op is :jump(_, _))
    exit = @steps[head..last]
        .filter_map(step => {
          :jump(target, true) = step.op else return none
          if last < target <= region.end { target } else { none }
        })
        .max()
      else region.end
    body_end = exit
  }

  var body =
    @block(head + 1, Region { end: body_end, follow: body_end, inside: Loop { head, exit } })

  // A `break` that would only jump to the next step is a NOP.
  if body_end == exit and body.last() is some(:bare(:pass)) {
    body[body.size - 1] = :bare(:break_loop)
  }

  (:while_loop(:constant(@endless_test(head)), body, []), exit)
}

// No instruction loads the `1` of `while 1`, but it takes its turn among the constants.
fn Reader.endless_test(self, head: Size) -> Constant {
  (one, yes) = (Constant.integer("1"), Constant.boolean(true))
  one_at = @code().constants.find(one) else return yes
  yes_at = @code().constants.find(yes) else return one
  is_loaded_earlier =
    @steps[..head].any(step => step.op is :compute(:load(:constant(:integer("1")))))
  if one_at < yes_at and not is_loaded_earlier { one } else { yes }
}
