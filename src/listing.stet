// The annotated listing of a code object that couldn't be recovered.
import ./code { Code, Instruction }
import ./compare { Difference }
import ./decoder { unsupported_offsets }

pub type Reason =
  | unsupported
  | not_understood(offset: Size)  // The instructions are supported, but not in this arrangement.
  | too_involved
  | not_compilable(Text)
  | differs(Difference, offset: Size?)
  | differs_in_place
  | holds_listed(name: Text)
  | guards_listed(name: Text)
  | inside_listed

// A row names its instruction, and says so at its end if that's unsupported.
spec fn shows(line: Str, instruction: Instruction, unsupported: Set<Size>) -> Bool {
  line.contains(instruction.name)
    and if unsupported.has(instruction.offset) { line.ends_with("<-- unsupported") } else { true }
}

pub fn list(codes: [Code], id: Size, reason: Reason) -> List<Text> {
  claim result.size > 0 and result[0].starts_with("NOT RECOVERED: ")

  // The instructions each have a row, in order, and only the handlers come after those.
  claim result.size > codes[id].instructions.size + codes[id].handlers.size
  claim every nth, instruction in codes[id].instructions {
    first_row = result.size - codes[id].handlers.size - codes[id].instructions.size
    shows(result[first_row + nth], instruction, unsupported_offsets(codes, id))
  }

  code = codes[id]
  unsupported = unsupported_offsets(codes, id)
  var lines: List<Text> = [
    "NOT RECOVERED: {code.kind().noun} {code.qualified_name}, from line {code.first_line}",
    "Why: {explain(reason, code, unsupported)}.",
  ]

  // A docstring is the one constant that no instruction loads.
  if code.docstring() is some(text) { lines.push("Docstring: {text.words().list().join(" ")}") }
  lines.push("  line    offset  instruction")
  lines.append(rows(code, unsupported, reason))
  lines.append(code.handlers.map(handler => "An exception from offset {handler}."))
  lines
}

fn explain(reason: Reason, code: Code, unsupported: Set<Size>) -> Text {
  match reason {
    :unsupported => {
      marked = code.instructions.filter(instruction => unsupported.has(instruction.offset))
      names = Set.of(marked.map(instruction => instruction.name)).keys()
      "it has unsupported instructions ({names.join(", ")})"
    }
    :not_understood(offset) => "no source was found for the instructions around offset {offset}"
    :too_involved => "the search for its source had to be stopped"
    :not_compilable(error) => "the source that was found can't be compiled ({error})"
    :differs(difference, _) => "the source that was found compiles to other {difference.noun}"
    :differs_in_place =>
      "the source that was found compiles differently among the rest of this file"
    :holds_listed(name) => "it contains {name}, which wasn't recovered"
    :guards_listed(name) => "its try or with encloses class {name}, which wasn't recovered, and could hide that stub's error"
    :inside_listed => "it's part of code that wasn't recovered"
  }
}

fn rows(code: Code, unsupported: Set<Size>, reason: Reason) -> List<Text> {
  claim result.size == code.instructions.size
  claim every nth, instruction in code.instructions { shows(result[nth], instruction, unsupported) }

  targets = Set.of(code.instructions.filter_map(instruction => instruction.target))
  code.instructions.map(instruction => {
    row(instruction, targets.has(instruction.offset), note(instruction.offset, unsupported, reason))
  })
}

fn note(offset: Size, unsupported: Set<Size>, reason: Reason) -> Str {
  if unsupported.has(offset) { return "  <-- unsupported" }

  match reason {
    :not_understood(at) if at == offset => "  <-- not understood"
    :differs(_, some(at)) if at == offset => "  <-- first difference"
    else => ""
  }
}

fn row(instruction: Instruction, is_target: Bool, note: Str) -> Text {
  claim result.contains(instruction.name) and result.ends_with(note)

  line = if instruction.position is some(position) { "{position.line}" } else { "" }
  arrow = if is_target { ">>" } else { "  " }
  offset = "{instruction.offset}"
  var operation = instruction.name
  if instruction.argument is some(argument) { operation.add(" {argument}") }
  if not instruction.meaning.is_empty() { operation.add(" ({instruction.meaning})") }
  "{line.pad_start(6)} {arrow} {offset.pad_start(6)}  {operation}{note}"
}
