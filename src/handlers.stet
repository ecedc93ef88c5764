// The statements that handle exceptions.
part of reader

// A block that ends by jumping over the rest of its statement, which ends at `after`.
fn Reader.clause(self, end: Size, after: Size, region: Region) -> Region {
  Region { ..@up_to(after, region), end }
}

// `enter` is the step that takes the manager.
fn Reader.with_statement(
  edit self,
  manager: Expr,
  enter: Size,
  is_async: Bool,
  region: Region,
) -> (Statement, Size) {
  end = @end_of_with(enter, region) else fail @stuck(enter)
  var item = WithItem { manager }, start = enter + 2
  if @op(enter + 1) is not some(:pop) {
    (target, after) = @target_on_any_line(enter + 1)
    item.target = target
    start = after
  }

  var items: List<WithItem> = [item], body = @block(start, @clause(end, end + 1, region))

  // On a line of its own, a body may leave a NOP.
  line = @steps[enter].line()
  if body.is_empty()
      or (line is not none
        and @steps[start..end].all(step => step.position is none or step.line() == line)) {
    body = on_one_line(body)
  }

  // `with a, b:` is a `with` inside another, on the same line.
  if copy body is [:with_block(others, inner, inner_is_async)]
      and inner_is_async == is_async
      and @steps[start..].first_where(step => step.op is :enter(_))?.line()
        == @steps[enter].line() {
    items.extend(others)
    body = inner
  }

  (:with_block(items, body, is_async), end + 1)
}

fn Reader.end_of_with(self, enter: Size, region: Region) -> Size? {
  var depth = 0
  for at in enter..region.end {
    if @steps[at].op is :enter(_) { depth += 1 }
    if @steps[at].op is :end_with { depth -= 1 }
    if depth == 0 { return at }
  }

  none
}

fn Reader.try_statement(
  edit self,
  begin: Size,
  parts: Try<Index>,
  region: Region,
) -> (Statement, Size) {
  after = parts.last + 1
  if after > region.end { fail @stuck(begin) }
  if @op(parts.handlers) is some(:handle(false)) {
    return (@try_except(begin, parts, region, []), after)
  }

  final = @final_body(parts, region)
  guarded =
    @clause(parts.handlers, if endings.can_finish(final) { after } else { parts.handlers }, region)

  // With `except` clauses too, it's one `try` around another that has no line of its own.
  if copy @op(begin + 1) is some(:begin_try(inner))
      and not inner.has_own_line
      and @op(inner.handlers) is some(:handle(false))
      and inner.last + 3 >= guarded.end
      and @block(inner.last + 1, guarded).is_empty() {
    whole = Try { ..inner, has_own_line: parts.has_own_line }
    return (@try_except(begin + 1, whole, guarded, final), after)
  }

  (:try_block(@try_body(begin, parts, guarded), [], [], final), after)
}

// In the copy that's read, only its column shows whether a last `pass` is in an `else`.
fn Reader.final_body(edit self, parts: Try<Index>, region: Region) -> List<Statement> {
  body = @block(parts.handlers + 1, @up_to(parts.last, region))
  [.., before, :bare(:pass)] = body else return body
  columns = @steps[parts.handlers..parts.last].filter_map(step => try step.position?.column)
  if columns.last() == columns.min() { return body }
  body[..body.size - 2] + [endings.with_else(before, [:bare(:pass)]) else return body]
}

fn Reader.try_except(
  edit self,
  begin: Size,
  parts: Try<Index>,
  region: Region,
  take final: List<Statement>,
) -> Statement {
  after = parts.last + 1
  unhandled = @clause(parts.handlers, after, region)
  body = @try_body(begin, parts, @up_to(parts.body_end, unhandled))
  otherwise = @clause_body(parts.body_end, parts, unhandled)

  var handlers = List<Handler>(), at = parts.handlers + 1
  while at < parts.last and @op(at) is not some(:reraise) {
    (handler, end) = @handler(at, parts, @clause(parts.last, after, region))
    handlers.push(handler)
    at = end
  }

  :try_block(body, handlers, otherwise, final)
}

fn Reader.try_body(edit self, begin: Size, parts: Try<Index>, region: Region) -> List<Statement> {
  // The text of a `%` format has no line of its own, so it takes the keyword's, which leaves no
  // NOP.
  is_format = not parts.has_own_line
    and @op(begin + 1) is some(:compute(:load(:constant(:string(_)))))
    and @steps[begin + 1].line() != @steps[begin + 2].line()
  if is_format { @percent_start = begin + 1 }

  body = @clause_body(begin + 1, parts, region)
  if parts.has_own_line or is_format or @is_below_setup(begin) { body } else { on_one_line(body) }
}

// SETUP_ANNOTATIONS has the line of a module's first statement, so a `try` there leaves no NOP.
fn Reader.is_below_setup(self, begin: Size) -> Bool {
  [_, setup, ..] = @code().instructions else return false
  setup.name == "SETUP_ANNOTATIONS"
    and @steps[begin].offset == @steps[0].offset
    and @steps[begin].line() != setup.position?.line
}

fn on_one_line(statements: [Statement]) -> List<Statement> {
  if statements.is_empty() { return [:same_line, :bare(:pass)] }
  if statements.any(each => not each.blocks().is_empty()) { return statements }

  var joined = List<Statement>()
  for statement in statements {
    if statement is not :same_line { joined.append([:same_line, statement]) }
  }

  joined
}

// Reads one `except` clause. `all` is the region of all those that are left.
fn Reader.handler(edit self, start: Size, parts: Try<Index>, all: Region) -> (Handler, Size) {
  var caught: Expr? = none, at = start, end = all.end
  if @op(start) is not some(:pop) {
    value = @value(start) else fail @stuck(start)
    some(:match_error(next)) = @op(value.end) else fail @stuck(value.end)
    if next <= value.end or next > all.end { fail @stuck(value.end) }
    caught = value.expr
    at = value.end + 1
    end = next
  }

  name: Text? = match @op(at) {
    some(:store(:variable(bound))) => bound
    some(:pop) => none
    else => fail @stuck(at)
  }

  (Handler { caught, name, body: @clause_body(at + 1, parts, Region { ..all, end }) }, end)
}

// At the end of a function, `pass` has the same instructions as `return None`, and at the end of a
// `for` loop as `continue`.
fn Reader.clause_body(
  edit self,
  start: Size,
  parts: Try<Index>,
  region: Region,
) -> List<Statement> {
  body = @block(start, region)
  if body is [:bare(:continue_loop)] and widths.may_be_pass(@steps[start].position) {
    return [:bare(:pass)]
  }

  is_pass = body is [:return_value(none | some(:constant(:nothing)))]
    and region.follow == @steps.size
    and @steps[parts.last].handler is none
    and @is_likely_pass(start, parts)
  if is_pass { [:bare(:pass)] } else { body }
}

// Guesses whether a clause of the `try` that ends a function says `pass`, or `return None`.
fn Reader.is_likely_pass(self, at: Size, parts: Try<Index>) -> Bool {
  may_be_pass = widths.may_be_pass(@steps[at].position)

  // A `finally` adds its constants at its first copy, which has no steps to go by.
  if @op(parts.handlers) is some(:handle(true)) { return may_be_pass }
  constant_order.is_pass(@code(), @steps, at) else (may_be_pass and not @returns_values)
}
