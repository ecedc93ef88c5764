// The statements that handle exceptions.
part of reader

// A block that ends by jumping over the rest of its statement, which ends at `after`.
fn Reader.clause(self, end: Size, after: Size, region: Region) -> Region {
  Region { ..@up_to(after, region), end }
}

// `enter` is the step that takes the manager.
fn Reader.with_statement(
  edit self,
  manager: Expr,
  enter: Size,
  is_async: Bool,
  region: Region,
) -> (Statement, Size) {
  end = @end_of_with(enter, region) else fail @stuck(enter)
  var item = WithItem { manager }, start = enter + 2
  if @op(enter + 1) is not some(:pop) {
    (target, after) = @target(enter + 1)
    item.target = target
    start = after
  }

  var items: List<WithItem> = [item], body = @block(start, @clause(end, end + 1, region))

  // On a line of its own, a `pass` would have left a NOP.
  if body.is_empty() { body = [:same_line, :bare(:pass)] }

  // `with a, b:` is a `with` inside another, on the same line.
  if copy body is [:with_block(others, inner, inner_is_async)]
      and inner_is_async == is_async
      and @steps[start..].first_where(step => step.op is :enter(_))?.line()
        == @steps[enter].line() {
    items.extend(others)
    body = inner
  }

  (:with_block(items, body, is_async), end + 1)
}

fn Reader.end_of_with(self, enter: Size, region: Region) -> Size? {
  var depth = 0
  for at in enter..region.end {
    if @steps[at].op is :enter(_) { depth += 1 }
    if @steps[at].op is :end_with { depth -= 1 }
    if depth == 0 { return at }
  }

  none
}
