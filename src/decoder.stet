// Turns instructions into steps, which are closer to the source. Each of the compiler's fixed
// idioms becomes one step.
//
// This, the passes and the reader only propose source. Anything that they overlook makes the
// recompiled code differ, so it can't end up verified.
part block_idioms

import ./annotated
import ./chains { Cleanup }
import ./code as codes { Code, Constant, Instruction, Position }
import ./sources { Sources }
import ./steps { Computation, Offset, Op, Step, end_of }
import ./syntax { Comparison, Expr, Operator }
import ./widths

// This looks at every instruction, even those that the passes go on to leave out.
pub fn unsupported_offsets(all: [Code], id: Size) -> Set<Size> {
  (idioms, _) = decode(all, id)
  Set.of(idioms.filter(step => step.op is :unsupported).map(step => Size(step.offset)))
}

pub fn decode(all: [Code], id: Size) -> (List<Step<Offset>>, List<Cleanup>) {
  code = all[id]
  instructions = code.instructions.filter(instruction => not is_bookkeeping(instruction.name))
  var decoder = Decoder {
    code,
    children: codes.children(all, id),
    instructions,
    shapes: instructions.map(shape),
    sources: Sources.new(instructions, jump => {
      jump.target.map(target => instructions.partition_point(each => each.offset < target))
    }),
    has_columns: instructions.any(each => each.position is some(Position { column: some(_), .. })),
    drops_annotations: annotated.may_drop(code),
  }

  while decoder.at < instructions.size { decoder.at += decoder.decode_next() }
  (take decoder.steps, take decoder.cleanups)
}

// The compiler adds these wherever the source calls for them, so they say nothing new about it.
fn is_bookkeeping(name: Str) -> Bool {
  name is "RESUME" | "EXTENDED_ARG" | "PRECALL" | "MAKE_CELL" | "COPY_FREE_VARS" | "GET_ITER"
    | "SETUP_ANNOTATIONS" | "ASYNC_GEN_WRAP" | "GET_AITER"
}

// An instruction's name, as the patterns in `decode_next` spell it.
fn shape(instruction: Instruction) -> Text {
  match instruction.name {
    "COPY" | "SWAP" | "GET_AWAITABLE" | "RERAISE" =>
      "{instruction.name} {instruction.argument else 0}"
    "STORE_FAST" | "STORE_NAME" | "STORE_GLOBAL" | "STORE_DEREF" => "STORE"
    "DELETE_FAST" | "DELETE_NAME" | "DELETE_GLOBAL" | "DELETE_DEREF" => "DELETE"
    "COMPARE_OP" | "IS_OP" | "CONTAINS_OP" => "COMPARE"
    else => instruction.name.replace("_FORWARD", "").replace("_BACKWARD", "")
  }
}

type Decoder {
  code: read Code,
  children: List<Size>,
  instructions: [Instruction],
  shapes: List<Text>,
  sources: Sources,
  has_columns: Bool,
  drops_annotations: Bool,
  at: Size = 0,
  steps: List<Step<Offset>> = [],
  cleanups: List<Cleanup> = [],
}

// Adds a step, and returns the number of instructions that it stands for.
fn Decoder.add(edit self, take op: Op<Offset>?, count: Size = 1) -> Size {
  first = @instructions[@at]
  @steps.push(Step {
    op: op else :unsupported,
    offset: Offset(first.offset),
    handler: offset_of_handler(first),
    position: first.position,
  })

  count
}

fn Decoder.compute(edit self, take computation: Computation?, count: Size = 1) -> Size {
  known = computation else return @add(none)
  @add(:compute(known), count)
}

// Decodes the idiom or instruction that comes next, and returns its length.
fn Decoder.decode_next(edit self) -> Size {
  if @block_idiom() is some((op, count)) { return @add(op, count) }

  instructions = @instructions
  ahead = instructions[@at..]
  first = ahead[0]
  match copy @shapes[@at..].first_items(5) {
    ["RETURN_GENERATOR", "POP_TOP", ..] => 2
    // This drops an iterator before a `return`, or a package on the way to its module.
    ["SWAP 2", "POP_TOP", ..] => 2
    // An augmented assignment reads its target, and then stores to the same place.
    ["COPY 1", "LOAD_ATTR", ..] => 1
    ["COPY 2", "COPY 2", "BINARY_SUBSCR", ..] => 2
    ["BINARY_OP", "STORE", ..] if is_in_place(first) => @add(augmentation(first), 2)
    ["BINARY_OP", "SWAP 2", "STORE_ATTR", ..] if is_in_place(first) => @add(augmentation(first), 3)
    ["BINARY_OP", "SWAP 3", "SWAP 2", "STORE_SUBSCR", ..] if is_in_place(first) =>
      @add(augmentation(first), 4)
    ["COPY 1", "STORE", ..] => @compute(:walrus(ahead[1].meaning), 2)
    ["KW_NAMES", "CALL", ..] => @compute(keyword_call(@constant(first), ahead[1]), 2)
    ["LOAD_CONST", "MAKE_FUNCTION", ..] => @compute(@function(first, ahead[1]), 2)
    ["GET_YIELD_FROM_ITER", "LOAD_CONST", "SEND", "YIELD_VALUE", "JUMP_NO_INTERRUPT"] =>
      @compute(:suspend(:delegate), 5)
    ["GET_AWAITABLE 0", "LOAD_CONST", "SEND", "YIELD_VALUE", "JUMP_NO_INTERRUPT"] =>
      @compute(:suspend(:wait), 5)
    // An `async for` ends by an exception.
    ["GET_ANEXT", "LOAD_CONST", "SEND", "YIELD_VALUE", "JUMP_NO_INTERRUPT"] =>
      @add(offset_of_handler(first).map(exit => Op.next_item(exit, true)) else :misplaced, 5)
    ["END_ASYNC_FOR", ..] => 1
    ["CHECK_EXC_MATCH", "POP_JUMP_IF_FALSE", ..] =>
      @add(offset_of_target(ahead[1]).map(next => Op.match_error(next)), 2)
    // This clears an `as` name if its handler raises.
    ["LOAD_CONST", "STORE", "DELETE", "RERAISE 1", ..] => 4
    ["SWAP 2", "COPY 2", "COMPARE", "POP_JUMP_IF_FALSE" | "JUMP_IF_FALSE_OR_POP", ..] => {
      offset = offset_of_target(ahead[3]) else return @add(none)
      @cleanups.push(Cleanup { offset, is_in_test: ahead[3].name.starts_with("POP") })
      @compute(comparison(ahead[2]).map(found => Computation.compare_and_go_on(found)), 4)
    }
    // A class whose methods use super() ends in this way.
    ["LOAD_CLOSURE", "COPY 1", "STORE", "RETURN_VALUE", ..] => @add(:jump(end_of(@code), false), 4)
    ["LOAD_CONST", "RETURN_VALUE", ..] if @is_implicit_return() =>
      @add(:jump(end_of(@code), @is_written()), 2)
    ["POP_JUMP_IF_NONE" | "POP_JUMP_IF_NOT_NONE", ..] => @none_test(:constant(:nothing), first, 1)
    // A None that's on a line of its own leaves a NOP.
    ["NOP", "POP_JUMP_IF_NONE" | "POP_JUMP_IF_NOT_NONE", ..] =>
      @none_test(:on_new_line(:constant(:nothing)), ahead[1], 2)
    ["NOP", ..] if @spread_tuple() is some((tuple, count)) => @compute(:load(tuple), count)
    ["LOAD_GLOBAL", ..] => {
      if first.meaning.starts_with("NULL + ") { _ = @compute(:push_null) }
      @compute(:load(:name(first.meaning.trim_prefix("NULL + "))))
    }
    else => @add(@single_op())
  }
}

fn Decoder.none_test(edit self, take operand: Expr, jump: Instruction, count: Size) -> Size {
  _ = @compute(:load(operand))
  _ = @compute(:compare(:same))
  when = not jump.name.ends_with("NOT_NONE")
  @add(offset_of_target(jump).map(target => Op.branch(target, when, false)), count)
}

fn Decoder.single_op(self) -> Op<Offset>? {
  instruction = @instructions[@at]
  shape = @shapes[@at]
  count = try Size.of(instruction.argument else 0)
  if @computation(shape, instruction, count) is some(found) { return :compute(found) }

  match shape {
    "STORE" => :store(:variable(instruction.meaning))
    "STORE_ATTR" => :store(:attribute(instruction.meaning))
    "STORE_SUBSCR" => :store(:subscript)
    "DELETE" => :delete(:variable(instruction.meaning))
    "DELETE_ATTR" => :delete(:attribute(instruction.meaning))
    "DELETE_SUBSCR" => :delete(:subscript)
    "UNPACK_SEQUENCE" => :unpack(count, none)
    "UNPACK_EX" => :unpack(count % 256 + 1 + count / 256, count % 256)
    "COPY 1" => :duplicate
    "SWAP 2" | "SWAP 3" => :swap(count)
    "POP_TOP" if @drops_annotations and annotated.is_drop(@code, @steps, instruction) =>
      :drop_annotation
    "POP_TOP" => :pop
    "NOP" => :nop(@steps.is_empty() or @is_written())
    "LIST_APPEND" | "SET_ADD" | "MAP_ADD" => :collect
    "RETURN_VALUE" => :return_value
    "RAISE_VARARGS" => :raise(count)
    "IMPORT_NAME" => :import_module(instruction.meaning)
    "IMPORT_FROM" => :import_name(instruction.meaning)
    "IMPORT_STAR" => :import_star
    "JUMP" => :jump(try offset_of_target(instruction), @is_written())
    "POP_JUMP_IF_TRUE" => :branch(try offset_of_target(instruction), true, false)
    "POP_JUMP_IF_FALSE" => :branch(try offset_of_target(instruction), false, false)
    "JUMP_IF_TRUE_OR_POP" => :branch(try offset_of_target(instruction), true, true)
    "JUMP_IF_FALSE_OR_POP" => :branch(try offset_of_target(instruction), false, true)
    "FOR_ITER" => :next_item(try offset_of_target(instruction), false)
    "BEFORE_WITH" => :enter(false)
    "PUSH_EXC_INFO" => :handle(@begins_finally())
    "RERAISE 0" => :reraise
    "BEFORE_ASYNC_WITH" | "WITH_EXCEPT_START" | "GET_ANEXT" | "CHECK_EXC_MATCH" | "RERAISE 1"
      | "RERAISE 2" => :misplaced
    else => none
  }
}

fn Decoder.computation(self, shape: Str, instruction: Instruction, count: Size) -> Computation? {
  match shape {
    "LOAD_CONST" => :load(:constant(try @constant(instruction)))
    "LOAD_FAST" | "LOAD_NAME" | "LOAD_DEREF" | "LOAD_CLASSDEREF" | "LOAD_CLOSURE" =>
      :load(:name(instruction.meaning))
    "PUSH_NULL" => :push_null
    "LOAD_BUILD_CLASS" => :load_build_class
    "LOAD_ASSERTION_ERROR" => :load_assertion_error
    "LOAD_ATTR" => :attribute(instruction.meaning)
    "LOAD_METHOD" => :method(instruction.meaning)
    "BINARY_SUBSCR" => :subscript
    "BUILD_SLICE" => :slice(count == 3)
    "UNARY_POSITIVE" => :unary(:plus)
    "UNARY_NEGATIVE" => :unary(:minus)
    "UNARY_INVERT" => :unary(:invert)
    "UNARY_NOT" => :unary(:negate)
    "BINARY_OP" => :binary(try operator(instruction.meaning))
    "COMPARE" => :compare(try comparison(instruction))
    "CALL" => :call(count, [])
    "CALL_FUNCTION_EX" => :call_unpacked(count == 1)
    "BUILD_TUPLE" => :build(:tuple, count)
    "BUILD_LIST" => :build(:list, count)
    "BUILD_SET" => :build(:set, count)
    "LIST_APPEND" | "SET_ADD" if count == 1 => :append
    "LIST_EXTEND" | "SET_UPDATE" => :extend
    "LIST_TO_TUPLE" => :list_to_tuple
    "BUILD_MAP" => :build_dictionary(count)
    "BUILD_CONST_KEY_MAP" => :build_from_keys(count)
    "MAP_ADD" if count == 1 => :add_entry
    "DICT_UPDATE" | "DICT_MERGE" => :update
    "FORMAT_VALUE" => :format(conversion(count % 4), (count & 4) != 0)
    "BUILD_STRING" => :join(count)
    "YIELD_VALUE" => :suspend(:give)
    else => none
  }
}

table conversion(number: Int) -> u8? {
  1    => 's'
  2    => 'r'
  3    => 'a'
  else => none
}

fn offset_of_target(instruction: Instruction) -> Offset? { Offset.of(try instruction.target) }

fn offset_of_handler(instruction: Instruction) -> Offset? { Offset(try instruction.handler) }

fn operator(symbol: Str) -> Operator? { Operator.all.first_where(each => each.symbol == symbol) }

fn is_in_place(instruction: Instruction) -> Bool { instruction.meaning.ends_with("=") }

fn augmentation(instruction: Instruction) -> Op<Offset>? {
  :augment(try operator(instruction.meaning.trim_suffix("=")))
}

fn comparison(instruction: Instruction) -> Comparison? {
  is_negated = instruction.argument == 1
  match instruction.name {
    "IS_OP" => if is_negated { :not_same } else { :same }
    "CONTAINS_OP" => if is_negated { :not_inside } else { :inside }
    else => Comparison.all.first_where(each => each.symbol == instruction.meaning)
  }
}

fn keyword_call(names: Constant?, call: Instruction) -> Computation? {
  :tuple(items) = try names else return none
  count = try Size.of(try call.argument)
  keywords = items.filter_map(item => item.text())
  if keywords.size != items.size or keywords.size > count { return none }
  :call(count, keywords)
}

fn Decoder.constant(self, instruction: Instruction) -> Constant? {
  @code.constants.get(try instruction.argument)
}

fn Decoder.function(self, load: Instruction, make: Instruction) -> Computation? {
  :child(nth) = try @constant(load) else return none
  :make_function(@children[nth], try Size.of(try make.argument))
}

// When constant defaults or arguments are folded into a tuple, each line of them leaves a NOP. A
// `pass` would be on an earlier line than the tuple. Returns the tuple and its instruction count.
fn Decoder.spread_tuple(self) -> (Expr, Size)? {
  count = try @shapes[@at..].find_where(shape => shape != "NOP")
  load = @instructions[@at + count]
  if load.name != "LOAD_CONST"
      or (try @instructions[@at].position).line < (try load.position).line {
    return none
  }

  :tuple(constants) = try @constant(load) else return none
  if constants.size < count { return none }
  var items = List<Expr>()
  for nth, constant in constants {
    items.push(if nth < count { :on_new_line(:constant(constant)) } else { :constant(constant) })
  }

  (:display(:tuple, items), count + 1)
}

// Says whether the LOAD_CONST and RETURN_VALUE that come next stand for reaching the end of the
// body. The compiler copies that pair in place of a jump to it, even for a `break`.
fn Decoder.is_implicit_return(self) -> Bool {
  load = @instructions[@at]
  if @constant(load) != :nothing or @sources.has(@at + 1) or @code.is_inline() { return false }

  // Only a function can say `return`, so anywhere else the pair is always the compiler's.
  @code.kind() is not :function or not @is_written() or widths.is_break(load.position)
}

// Guesses whether the next instruction comes from a statement of its own. One that the compiler
// added has no position, or that of an instruction which leads to it.
fn Decoder.is_written(self) -> Bool {
  position = @instructions[@at].position else return false
  if annotated.lends_position(@steps, position) { return false }

  // A `break` or a `return` begins by dropping the iterators of the loops that it leaves.
  var start = @at
  while start > 0 and @shapes[start - 1] == "POP_TOP" { start -= 1 }
  if start == 0 or @instructions[start - 1].position == position { return false }

  not @sources.to(start).any(source => @instructions[source].position == position)
}
