// Writes code objects in marshal's format, to see that the glue describes just what's in a file.
// It shares nothing with the glue, and can write what no compiler would.
import random { Rng }
import ./code { Code, Constant }
import ./python { Python }

fn tagged(tag: u8, number: Int) -> List<u8> { concat([[tag], u32.wrap(number).le_bytes()]) }

fn sized(tag: u8, bytes: [u8]) -> List<u8> { concat([tagged(tag, bytes.size), bytes]) }

fn sequence(tag: u8, items: [Constant]) -> List<u8> {
  tagged(tag, items.size) + items.flat_map(item => constant_bytes(item))
}

fn names_bytes(names: [Text]) -> List<u8> {
  tagged('(', names.size) + names.flat_map(name => sized('u', name))
}

fn integer_bytes(hex: Str) -> List<u8> {
  sign = if hex.starts_with("-") { -1 } else { 1 }
  magnitude = hex.trim_prefix("-")
  if magnitude.parse_digits(16) is some(small) and i32.of(sign * small) is not none {
    return tagged('i', sign * small)
  }

  // A long one is written in digits of 15 bits, from the lowest. Four of those are 15 hex digits.
  var digits = List<u16>()
  for chunk in magnitude.bytes.reversed().chunks(15) {
    number = chunk.reversed().parse_digits(16) else panic("it's hex")
    for shift in 0..60 by 15 { digits.push(u16((number >> shift) & 0x7fff)) }
  }

  while digits.last() == 0 { _ = digits.pop() }
  tagged('l', sign * digits.size) + digits.flat_map(digit => concat([digit.le_bytes()]))
}

fn constant_bytes(constant: Constant) -> List<u8> {
  match constant {
    :nothing => ['N']
    :ellipsis => ['.']
    :boolean(value) => [if value { 'T' } else { 'F' }]
    :integer(hex) => integer_bytes(hex)
    :real(bits) => concat(["g", bits.le_bytes()])
    :complex(real, imaginary) => concat(["y", real.le_bytes(), imaginary.le_bytes()])
    :string(utf8) => sized('u', utf8)
    :binary(bytes) => sized('s', bytes)
    :tuple(items) => sequence('(', items)
    :frozen_set(items) => sequence('>', items)
    :child(_) => panic("code inside code isn't written")
  }
}

fn code_bytes(code: Code, file_name: Str, positions: [u8]) -> List<u8> {
  kinds = List.filled(code.local_names.size, u8(0x20))
    + List.filled(code.cell_names.size, u8(0x40))
    + List.filled(code.free_names.size, u8(0x80))
  stack_size = 0
  counts = [code.positional_count, code.positional_only_count, code.keyword_only_count, stack_size]
  concat([
    "c",
    counts.flat_map(count => concat([u32(count).le_bytes()])),
    code.flags.le_bytes(),
    sized('s', code.bytecode),
    sequence('(', code.constants),
    names_bytes(code.names),
    names_bytes(code.variable_names),
    sized('s', kinds),
    sized('u', file_name),
    sized('u', code.name),
    sized('u', code.qualified_name),
    u32(code.first_line).le_bytes(),
    sized('s', positions),
    sized('s', code.exception_table),
  ])
}

// Each power of two is as likely as the next, so that long values are common.
fn size(edit rng: Rng, max_bits: Int) -> Size { rng.below(1 << rng.below(max_bits + 1)) }

fn text(edit rng: Rng, max_bits: Int) -> Text {
  // An accent may be part of a letter or follow it, and Python mustn't take one for the other.
  pieces = ["a", "A", "_", " ", "\n", "\u{0}", "é", "e\u{301}", "\u{fb01}", "\u{1f600}"]
  List.filled_by(size(edit rng, max_bits), _ => pieces[rng.below(pieces.size)]).join("")
}

// The names all differ, if each list has a prefix of its own.
fn names(edit rng: Rng, prefix: Str) -> List<Text> {
  List.filled_by(size(edit rng, 9), n => "{prefix}{n}{text(edit rng, 7)}")
}

fn constant(edit rng: Rng, depth: Int) -> Constant {
  max_bits = 5 + 5 * depth
  match rng.below(if depth == 0 { 6 } else { 7 }) {
    0 => [Constant.nothing, :ellipsis, :boolean(true), :boolean(false)][rng.below(4)]
    1 => {
      digits = List.filled_by(size(edit rng, max_bits - 3), _ => rng.below(16).hex(1)).join("")
      :integer("{["", "-"][rng.below(2)]}{rng.between(1, 15).hex(1)}{digits}")
    }
    2 => :real(rng.next())
    3 => :complex(rng.next(), rng.next())
    4 => :string(text(edit rng, max_bits).into_bytes())
    5 => :binary(rng.bytes(size(edit rng, max_bits)))
    else => :tuple(List.filled_by(size(edit rng, 4 * depth), _ => constant(edit rng, depth - 1)))
  }
}

fn generated_code(edit rng: Rng) -> Code {
  (positional_count, keyword_only_count) = (size(edit rng, 9), size(edit rng, 9))
  parameters = List.filled_by(positional_count + keyword_only_count + 2, n => "p{n}")
  local_names = parameters + names(edit rng, "local")
  (cell_names, free_names) = (names(edit rng, "cell"), names(edit rng, "free"))
  (unary_negative, build_tuple) = (u8(11), u8(102))
  Code {
    name: text(edit rng, 12),
    qualified_name: text(edit rng, 12),
    flags: u32(rng.below(1 << 31)),
    positional_count,
    positional_only_count: rng.below(positional_count + 1),
    keyword_only_count,
    bytecode: rng.bytes(1 + size(edit rng, 12))
      .flat_map(byte => concat([[[unary_negative, build_tuple][rng.below(2)], byte]])),
    exception_table: rng.bytes(4 * size(edit rng, 10)).map(byte => byte & 0x3f),
    constants: List.filled_by(8, _ => constant(edit rng, 2)),
    names: names(edit rng, ""),
    local_names,
    cell_names,
    free_names,
    variable_names: local_names + cell_names + free_names,
    fingerprint: [],
    instructions: [],
    handlers: [],
    first_line: rng.below(1 << 31),
    descendant_count: 0,
  }
}

fn reloaded(code: Code) -> Code {
  no_position = u8(0xf8)
  Python.load(code_bytes(code, "lost.py", List.filled(code.bytecode.size / 2, no_position)))[0]
}

fn with_constants(take constants: List<Constant>) -> Code {
  Code { ..python.compile_and_load("")[0], constants }
}

test "every part of a code object is described just as the file has it" (seed: u32) {
  var rng = random.new(seed)
  written = generated_code(edit rng)
  loaded = reloaded(written)
  expect Code { ..loaded, fingerprint: [], instructions: [], handlers: [] } == written
  expect loaded.instructions.size == written.bytecode.size / 2
  expect loaded.handlers.size == written.exception_table.size / 4
}

test "a fingerprint is all of a code object, apart from its positions" (seed: u32) {
  var rng = random.new(seed)
  written = generated_code(edit rng)
  expect reloaded(written).fingerprint == code_bytes(Code { ..written, first_line: 1 }, "", [])
}

test "a set keeps all of its items, in an order that doesn't depend on the file's" (seed: u32) {
  var rng = random.new(seed)
  var items = List.filled_by(size(edit rng, 10), n => {
    Constant.tuple([:binary("{n}".into_bytes()), constant(edit rng, 0)])
  })

  first = reloaded(with_constants([:frozen_set(items)])).constants
  [:frozen_set(loaded)] = first else panic("it isn't described as a set")
  expect loaded.map(constant_bytes).sorted() == items.map(constant_bytes).sorted()

  rng.shuffle(edit items)
  expect reloaded(with_constants([:frozen_set(items)])).constants == first
}

test "very long constants, and very many, are described whole" {
  many = List.filled_by(70_000, n => Constant.integer(n.hex(1)))
  written = with_constants(
    many + [
      :tuple(many),
      :binary(List.filled(2_000_000, u8(7))),
      :string("é".repeat(1_000_000).into_bytes()),
      :integer("f".repeat(50_000)),
    ]
  )
  expect reloaded(written).constants == written.constants
}
