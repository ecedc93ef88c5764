// A Python code object, as plain data. There's one for a module, and one for each class body,
// function, lambda and comprehension in it.

// Two constants are equal only if they have the same type and bits, so 1 isn't 1.0 or True, and
// 0.0 isn't -0.0.
pub type Constant =
  | nothing
  | ellipsis
  | boolean(Bool)
  | integer(hex: Text)
  | real(bits: u64)
  | complex(real_bits: u64, imaginary_bits: u64)
  | string(utf8: List<u8>)  // Python allows lone surrogates, so this may not be a valid Text.
  | binary(List<u8>)
  | tuple(List<Constant>)
  | frozen_set(sorted: List<Constant>)
  | child(nth: Size)  // One of the code objects directly inside this one.

pub fn Constant.text(self) -> Text? {
  :string(utf8) = self else return none
  utf8.utf8()
}

// Where in the lost source an instruction came from. A file may leave the columns out.
pub data Position { line: Int, end_line: Int?, column: Int?, end_column: Int? }

pub data Instruction {
  offset: Size,
  name: Text,
  argument: Int?,
  meaning: Text,   // What dis says the argument stands for.
  target: Int?,    // The offset that a jump goes to.
  handler: Size?,  // The offset that an exception here goes to.
  position: Position?,
}

pub data Code {
  name: Text,
  qualified_name: Text,
  flags: u32,
  positional_count: Size,
  positional_only_count: Size,
  keyword_only_count: Size,
  bytecode: List<u8>,
  exception_table: List<u8>,
  constants: List<Constant>,
  names: List<Text>,
  local_names: List<Text>,
  cell_names: List<Text>,
  free_names: List<Text>,
  // The three kinds together, in the order that instructions count them.
  variable_names: List<Text>,

  // The same once more, as marshal writes it. Both sides of a comparison are described by the same
  // glue, so without this, anything that the glue left out above would seem to match.
  fingerprint: List<u8>,

  // The rest describes what's above, or says where it came from.
  instructions: List<Instruction>,
  handlers: List<Text>,  // The rows of the exception table.
  first_line: Int,
  descendant_count: Size,
}

pub table Kind  | noun: Str {
  module        | "module"
  class         | "class"
  function      | "function"
  lambda        | "lambda"
  comprehension | "comprehension"
}

pub table Flag       | bit: u32 {
  optimized          | 0x1
  extra_positional   | 0x4
  extra_keywords     | 0x8
  generator          | 0x20
  coroutine          | 0x80
  async_generator    | 0x200
  future_annotations | 0x100_0000
}

pub fn Code.has(self, flag: Flag) -> Bool { (@flags & flag.bit) != 0 }

pub fn Code.handler_at(self, offset: Size) -> Size? {
  (try @instructions.get(@instructions.partition_point(each => each.offset < offset))).handler
}

pub fn Code.kind(self) -> Kind {
  if not @has(:optimized) {
    return if @name == "<module>" { :module } else { :class }
  }

  match @name {
    "<lambda>" => :lambda
    "<listcomp>" | "<setcomp>" | "<dictcomp>" | "<genexpr>" => :comprehension
    else => :function
  }
}

// A lambda or a comprehension is written inside an expression, and has no statement of its own.
pub fn Code.is_inline(self) -> Bool { @kind() is :lambda | :comprehension }

// A module or a class stores its docstring with instructions, and so has none here. This is for
// reading, so a lone surrogate is replaced.
pub fn Code.docstring(self) -> Text? {
  if @kind() is not :function { return none }
  :string(utf8) = try @constants.first() else return none
  utf8.utf8_lossy()
}

// dis steps over the caches that follow some instructions. A compiler leaves them zero, so anything
// else there could be an instruction that's hidden from the listing.
pub spec fn Code.hides_nothing(self) -> Bool {
  every offset, byte in @bytecode {
    byte == 0 or any instruction in @instructions { instruction.offset == offset - offset % 2 }
  }
}

pub fn Code.is_fully_listed(self) -> Bool {
  claim result == @hides_nothing()

  listed = Set.of(@instructions.map(instruction => instruction.offset))
  for offset, byte in @bytecode {
    if byte != 0 and not listed.has(offset - offset % 2) { return false }
  }

  true
}

// A file's code objects are kept in one list, with the module first and each one followed by its
// descendants. A code object's id is its place in that list.
pub fn children(codes: [Code], id: Size) -> List<Size> {
  var ids = List<Size>(), next = id + 1
  while next <= id + codes[id].descendant_count {
    ids.push(next)
    next += 1 + codes[next].descendant_count
  }

  ids
}

// Returns a code object and all of its descendants.
pub fn family(codes: [Code], id: Size) -> [Code] { codes[id..id + 1 + codes[id].descendant_count] }

// The children that have a `def` or `class` statement.
pub fn defined_children(codes: [Code], id: Size) -> List<Size> {
  children(codes, id).filter(child => not codes[child].is_inline())
}

// Returns the module, class or function that this is, or that it's written in.
pub fn enclosing_definition(codes: [Code], id: Size) -> Size {
  var candidate = id
  while codes[candidate].is_inline() or candidate + codes[candidate].descendant_count < id {
    candidate -= 1
  }

  candidate
}
