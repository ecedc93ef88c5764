// Finds where each `try` begins and where its `else` does, since no instruction marks either.
import ./sources { Sources }
import ./steps { Offset, Op, Step, Try, jump_sources }
import ./widths

// The steps from a `:handle` to its `:end_try`. They're a `try`'s `except` clauses or its
// `finally`. One that has both is compiled as one inside another.
pub data Handlers { start: Size, last: Size }

// Also returns how many steps come before that line. The text in `'a%s' % (b,)` has no line of its
// own.
pub fn Handlers.first_line(self, steps: [Step<Offset>]) -> (Int, Size)? {
  skipped = try steps[@start + 1..@last].find_where(step => step.position is not none)
  (try steps[@start + 1 + skipped].line(), skipped)
}

// Returns each one after all that are inside its statement.
pub fn find_handlers(steps: [Step<Offset>]) -> List<Handlers> {
  var open = List<Size>(), found = List<Handlers>()
  for at, step in steps {
    if step.op is :handle(_) { open.push(at) }
    if step.op is :end_try and open.pop() is some(start) {
      found.push(Handlers { start, last: at })
    }
  }

  found
}

// Puts a `:begin_try` before each body, in place of the NOP that its keyword may have left.
pub fn with_beginnings(take steps: List<Step<Offset>>) -> List<Step<Offset>> {
  sources = jump_sources(steps)
  var beginnings = Map<Size, List<Op<Offset>>>(), dropped = Set<Int>()
  for first, nest in by_first_step(steps) {
    var start = first
    while first - start < nest.size and follows_keyword(steps, sources, start, nest[0]) {
      start -= 1
    }

    for at in start..first { dropped.add(at) }
    has_own_line = own_lines(steps, nest, first - start)
    for nth, handlers in nest {
      body_end = end_of_body(steps, handlers)
      if steps.get(body_end - 1)?.op is some(:nop(false)) { steps[body_end - 1].op = :end_body }
      beginnings.get_or_insert(start, []).push(:begin_try(Try {
        body_end: steps[body_end].offset,
        handlers: steps[handlers.start].offset,
        last: steps[handlers.last].offset,
        has_own_line: has_own_line[nth],
      }))
    }
  }

  var marked = List<Step<Offset>>()
  for at, step in steps {
    if beginnings.get(at) is some(ops) {
      marked.append(ops.map(op => Step { ..step, op, shares_line: false }))
    }

    if not dropped.has(at) { marked.push(step) }
  }

  marked
}

// Shares out the NOPs among statements that begin together. One has none if it's the `except` part
// of the `try` around it, or if its body is on its keyword's line.
fn own_lines(steps: [Step<Offset>], nest: [Handlers], nop_count: Int) -> List<Bool> {
  var left = nop_count, given = List<Bool>()
  for nth, handlers in nest {
    is_part = nest.get(nth - 1) is some(outer) and is_all_of_body(steps, handlers, outer)
    has_nop = left > 0 and (not is_part or left == nest.size - nth)
    if has_nop { left -= 1 }
    given.push(has_nop)
  }

  given
}

fn is_all_of_body(steps: [Step<Offset>], inner: Handlers, outer: Handlers) -> Bool {
  steps[inner.start].op is :handle(false)
    and steps[outer.start].op is :handle(true)
    and steps.slice(inner.last + 1, outer.start) is some(between)
    and between.all(step => step.op is :end_body | :jump(_, false))
}

// Groups the statements by the first step of their bodies, with the outermost first.
fn by_first_step(steps: [Step<Offset>]) -> Map<Size, List<Handlers>> {
  var first_guarded = Map<Offset, Size>(), nests = Map<Size, List<Handlers>>()
  for at, step in reverse steps {
    if step.handler is some(handler) { first_guarded[handler] = at }
  }

  for handlers in find_handlers(steps) {
    // Nothing guards a body such as `pass` or `return 1`.
    var first = last_of_body(steps, handlers) else continue
    while first > 0 and steps[first - 1].line() == steps[first].line() { first -= 1 }
    first = min(first, first_guarded.get(steps[handlers.start].offset) else first)
    nests.get_or_insert(first, []).insert(0, handlers)

    if steps[handlers.last].handler is some(outer) {
      first_guarded[outer] = min(first, first_guarded.get(outer) else first)
    }
  }

  nests
}

// An `else` is compiled before the handlers, but it's written after them.
fn last_of_body(steps: [Step<Offset>], handlers: Handlers) -> Size? {
  (clause, _) = try handlers.first_line(steps)
  steps[..handlers.start].find_last_where(step => {
    step.op is not :compute(_) and step.line() is some(line) and line < clause
  })
}

fn end_of_body(steps: [Step<Offset>], handlers: Handlers) -> Size {
  var end = 1 + (last_of_body(steps, handlers) else panic("only a try with a body is grouped"))
  (clause, _) = handlers.first_line(steps) else panic("that's how the body was found")
  while end < handlers.start and not (steps[end].line() is some(line) and line > clause) {
    end += 1
  }

  while steps[end - 1].op is :compute(_) { end -= 1 }
  end
}

// Says whether the step before `start` is the NOP of a `try`, and not that of a `pass` or a loop.
fn follows_keyword(
  steps: [Step<Offset>],
  sources: Sources,
  start: Size,
  outermost: Handlers,
) -> Bool {
  some(Step { op: :nop(true), handler: none, position: some(position), .. }) =
    steps.get(start - 1) else return false
  is_skipped = sources.to(start).any(at => at < start or at > outermost.last)
  is_continued = sources.to(start - 1)
    .any(at => at >= start and steps[at].line() is some(line) and line > position.line)
  widths.may_be_try(position) and not is_skipped and not is_continued
}

// An `:end_body` only says something new where the steps before it end like a simple statement.
pub fn without_implied_ends(steps: [Step<Offset>]) -> List<Step<Offset>> {
  targets = Set.of(steps.filter_map(step => step.op.target()))
  var kept = List<Step<Offset>>()
  for step in steps {
    is_implied =
      step.op is :end_body and (targets.has(step.offset) or kept.last()?.op is some(:end_with))
    if not is_implied { kept.push(step) }
  }

  kept
}
