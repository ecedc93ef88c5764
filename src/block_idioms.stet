// The instructions that enter and leave a `with` or a handler.
part of decoder

const awaiting: List<Text> = ["LOAD_CONST", "SEND", "YIELD_VALUE", "JUMP_NO_INTERRUPT"]
const async_enter: List<Text> = ["BEFORE_ASYNC_WITH", "GET_AWAITABLE 1"] + awaiting
const async_exit: List<Text> = ["GET_AWAITABLE 2"] + awaiting

// Restores the exception that was being handled before, if a handler raises another.
const restoring: List<Text> = ["COPY 3", "POP_EXCEPT", "RERAISE 1"]

// What follows the call that asks a manager whether to swallow an exception.
const swallowing: List<Text> =
  ["POP_JUMP_IF_TRUE", "RERAISE 2"] + restoring + ["POP_TOP", "POP_EXCEPT", "POP_TOP", "POP_TOP"]

// Returns the step for such an idiom, if one comes next, and its instruction count.
fn Decoder.block_idiom(self) -> (Op<Offset>, Size)? {
  // A value that's being returned is first swapped out of the way.
  start = @past(@at, ["SWAP 2"]) else @at
  if @past_manager_exit(start) is some(end) { return (:unwind(:with_body), end - @at) }
  if @past_handler_exit(start) is some(end) {
    return (:unwind(:handler(@is_exit_written())), end - @at)
  }

  if @past(@at, restoring) is some(end) { return (:end_try, end - @at) }
  if @past(@at, async_enter) is some(end) { return (:enter(true), end - @at) }
  if @past_with_handler(@at) is some(end) { return (:end_with, end - @at) }
  none
}

// The compiler may give a copy of a handler's end a line, but no columns.
fn Decoder.is_exit_written(self) -> Bool {
  is_only_line = @instructions[@at].position is some(Position { column: none, .. })
  @is_written() and not (@has_columns and is_only_line)
}

// Returns the index after these instructions, if they're the ones at `at`.
fn Decoder.past(self, at: Size, shapes: [Text]) -> Size? {
  if @shapes[at..].first_items(shapes.size) == shapes { at + shapes.size } else { none }
}

// This calls `__exit__` with three Nones. In any other call, the first would be the function.
fn Decoder.past_manager_exit(self, at: Size) -> Size? {
  if @code.handlers.is_empty() { return none }
  called = try @past(at, ["LOAD_CONST", "LOAD_CONST", "LOAD_CONST", "CALL"])
  if @instructions[at + 3].argument != 2 or @sources.has(at + 1) { return none }
  if @instructions[at..at + 3].any(load => @constant(load) != :nothing) { return none }
  @past(@past(called, async_exit) else called, ["POP_TOP"])
}

// Any `as` name is cleared at the same position, which tells that from a `del` in the source.
fn Decoder.past_handler_exit(self, at: Size) -> Size? {
  popped = try @past(at, ["POP_EXCEPT"])
  cleared = @past(popped, ["LOAD_CONST", "STORE", "DELETE"]) else return popped
  if @instructions[popped].position == @instructions[at].position { cleared } else { popped }
}

fn Decoder.past_with_handler(self, at: Size) -> Size? {
  called = try @past(at, ["PUSH_EXC_INFO", "WITH_EXCEPT_START"])
  @past(@past(called, async_exit) else called, swallowing)
}

// An `except` drops the exception or tests it, before any handler begins or ends. A `finally` that
// begins by leaving drops it too, and is only known by its copies.
fn Decoder.begins_finally(self) -> Bool {
  rest = @shapes[@at + 1..]
  next = rest.first_where(shape => shape is "CHECK_EXC_MATCH" | "PUSH_EXC_INFO" | "POP_EXCEPT")
  rest.first() != "POP_TOP" and next != "CHECK_EXC_MATCH"
}
