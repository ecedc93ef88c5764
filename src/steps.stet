// Steps, which lie between a code object's instructions and its statements. `decoder` makes them,
// `passes` simplifies them, and `reader` turns them into source.
import ./code { Code, Constant, Position }
import ./sources { Sources }
import ./syntax { Comparison, Container, Expr, Operator, Suspension, Unary }

// A step that jumps has a target of one of these two types. The decoder and the passes use byte
// offsets, which stay true while steps are added and removed.
pub type Offset = distinct Int where 0 <= it <= 1 << 56  // The range of a Size.

// The reader gets the finished list of steps, and each target is a place in it.
pub type Index = Size

// The offset after a body's last instruction. Running off the end is a jump to there.
pub fn end_of(code: Code) -> Offset { Offset(code.bytecode.size) }

// A step that takes operands off the stack and leaves a result.
pub type Computation =
  | load(Expr)
  | push_null  // It lies below a function that's about to be called.
  | load_build_class
  | load_assertion_error
  | attribute(Text)
  | method(Text)
  | subscript
  | slice(has_step: Bool)
  | unary(Unary)
  | binary(Operator)
  | compare(Comparison)
  | compare_and_go_on(Comparison)  // The `a < b` of `a < b < c`.
  | call(count: Size, keywords: List<Text>)
  | call_unpacked(has_keywords: Bool)
  | build(Container, count: Size)
  | append
  | extend
  | list_to_tuple
  | build_dictionary(count: Size)
  | build_from_keys(count: Size)
  | add_entry
  | update
  | format(conversion: u8?, has_format: Bool)
  | join(count: Size)
  | walrus(Text)
  | suspend(Suspension)
  | make_function(id: Size, flags: Size)

pub type Place = variable(Text) | attribute(Text) | subscript

// Where control goes once the clean-up is done.
pub type Exit =
  | jump(target: Offset)
  | return_constant(Constant)  // A constant is loaded after the clean-up,
  | return_value               // and any other value before it.
  // A `finally` never ends, so the compiler left out the rest.
  | overridden(end_of_try: Offset, dead: Constant)

pub type Block = with_body | handler(is_exit_written: Bool) | finally(then: Exit)

// Where a `try`'s parts are. Any `else` lies between its body and its handlers.
pub data Try<Target> { body_end: Target, handlers: Target, last: Target, has_own_line: Bool }

pub type Op<Target> =
  | compute(Computation)
  | store(Place)
  | delete(Place)
  | unpack(count: Size, starred: Size?)
  | augment(Operator)
  | duplicate
  | swap(count: Size)
  | pop
  | drop_annotation  // Ends `a.b: T = x`, whose T is worked out last and isn't kept.
  | nop(is_written: Bool)
  | collect  // Adds to a comprehension's result.
  | return_value
  | raise(count: Size)
  | import_module(Text)
  | import_name(Text)
  | import_star
  // `break` is written, and the jump over an `else` isn't.
  | jump(target: Target, is_written: Bool)
  | branch(target: Target, when: Bool, keeps_value: Bool)
  | next_item(target: Target, is_async: Bool)
  | enter(is_async: Bool)  // Begins a `with`.
  | end_with               // Hands an exception to a `with`'s manager.
  | begin_try(Try<Target>)
  | handle(is_finally: Bool)   // Begins a `try`'s handlers.
  | match_error(next: Target)  // Goes to the next `except` unless this one catches the exception.
  | reraise
  | end_try
  | end_body       // The NOP after a guarded body whose last statement has blocks of its own.
  | unwind(Block)  // Cleans up on the way out of a block.
  | misplaced      // A part of a supported statement's idiom, without the rest.
  | unsupported

pub data Step<Target> {
  op: Op<Target>,
  offset: Offset,
  handler: Offset?,
  position: Position?,
  shares_line: Bool = false,  // A statement that starts here has to go on the line before it.
}

pub fn Step.line(self) -> Int? { @position?.line }

pub fn Op.target<Target: Copy>(self) -> Target? {
  match self {
    :jump(target, _) | :branch(target, _, _) | :next_item(target, _) => target
    else => none
  }
}

// Returns the first step that's at this offset or after it.
pub fn index_of(steps: [Step<Offset>], offset: Offset) -> Index {
  steps.partition_point(step => step.offset < offset)
}

pub fn jump_sources(steps: [Step<Offset>]) -> Sources {
  Sources.new(steps, step => step.op.target().map(target => index_of(steps, target)))
}
