// The compiler copies a `finally` body to each way out of its `try`. This keeps only the last copy,
// which runs after an exception, and makes each of the others one step.
import ./code { Code, Constant }
import ./constant_order
import ./sources { Sources }
import ./steps { Exit, Offset, Step, index_of, jump_sources }
import ./tries { Handlers }
import ./unwinding

pub fn without_copies(code: Code, take steps: List<Step<Offset>>) -> List<Step<Offset>> {
  var remover = Remover { code, sources: jump_sources(steps), steps }
  for at, step in remover.steps {
    if step.line() is some(line) { remover.by_line.get_or_insert(line, []).push(at) }
  }

  // An outer body is copied into the inner ones, and may hold whole statements, so it goes first.
  for handlers in reverse tries.find_handlers(remover.steps) {
    if remover.dropped.has(handlers.start) { continue }
    remover.remove_copies(handlers)
    if remover.steps[handlers.start].op is :handle(true) { remover.join_reraises(handlers) }
  }

  remover.remaining(0, remover.steps.size)
}

type Remover {
  code: read Code,
  sources: Sources,
  steps: List<Step<Offset>>,
  by_line: Map<Int, List<Size>> = Map(),
  dropped: Set<Size> = Set(),
  last_dead: Int = 0,  // The place of the latest constant that `dead_constant` gave.
}

fn Remover.remaining(self, start: Size, end: Size) -> List<Step<Offset>> {
  var kept = List<Step<Offset>>()
  for at in start..end {
    if not @dropped.has(at) { kept.push(@steps[at]) }
  }

  kept
}

// Every copy begins on the same line, which can't be that of any other step before the handlers.
fn Remover.remove_copies(edit self, handlers: Handlers) {
  (line, skipped) = handlers.first_line(@steps) else return
  own_exits = @exits(handlers.start + 1, handlers.last)
  for on_line in copy @by_line[line] {
    if on_line >= handlers.start { break }
    if @dropped.has(on_line) { continue }

    start = Size.of(on_line - skipped) else continue
    var end = on_line + 1
    while end < handlers.start and not @is_back_in_try(end, start, handlers) { end += 1 }
    exit = extra_exit(@exits(start, end), own_exits)
      else :overridden(@steps[handlers.start].offset, @dead_constant(start, end) else :nothing)
    @steps[start].op = :unwind(:finally(exit))
    for at in start + 1..end { @dropped.add(at) }
    @steps[handlers.start].op = :handle(true)
  }
}

// The last copy ends by raising the exception again, and the compiler puts that in place of a jump
// to it.
fn Remover.join_reraises(edit self, handlers: Handlers) {
  end = @steps[handlers.last].offset
  var last_line = 0
  for edit step in @steps[handlers.start..handlers.last] {
    line = step.line() else last_line
    if step.op is :reraise and step.handler == end {
      step.op = :jump(end, is_written: line > last_line)
    }

    last_line = max(last_line, line)
  }
}

// A copy is followed by the rest of its way out. The `try` goes on at a step that it jumps to or
// guards.
fn Remover.is_back_in_try(self, at: Size, copy_start: Size, handlers: Handlers) -> Bool {
  if @dropped.has(at) { return false }
  if @sources.is_entered(at, copy_start) { return true }

  // A handler's code is guarded in turn by a later one, all the way out.
  wanted = Size(@steps[handlers.start].offset)
  var offset = Size(@steps[at].offset)
  while offset < wanted and @code.handler_at(offset) is some(next) and next > offset {
    offset = next
  }

  offset == wanted
}

fn Remover.exits(self, start: Size, end: Size) -> List<Exit> {
  steps = @remaining(start, end)
  var exits = List<Exit>(), at = 0
  while at < steps.size {
    (exit, count) = unwinding.first_exit(@code, steps[at..]) else {
      at += 1
      continue
    }

    is_inside = exit is :jump(target) and start <= index_of(@steps, target) < end
    if not is_inside { exits.push(exit) }
    at += count
  }

  exits
}

// Of a copy's exits, the one that isn't the body's own is the one that it was copied for.
fn extra_exit(take exits: List<Exit>, own: [Exit]) -> Exit? {
  for exit in own {
    if exits.find(exit) is some(nth) { _ = exits.remove(nth) }
  }

  exits.pop()
}

// Nothing loads the constant of a `return` that's overridden, but the compiler added it after those
// of the copy.
fn Remover.dead_constant(edit self, start: Size, end: Size) -> Constant? {
  is_statement = @steps.get(start - 1)?.op is some(:nop(true) | :unwind(_))
  if not is_statement or @code.kind() is not :function { return none }

  @last_dead = try constant_order.unloaded_place(@code, @steps[end].offset, taken: @last_dead)
  @code.constants.get(@last_dead)
}
