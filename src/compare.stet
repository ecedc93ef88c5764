// Decides whether recompiled code is the same as the original.
must only panic explicitly

import ./code { Code }

pub table Difference | noun: Str {
  instructions       | "instructions"
  exception_table    | "exception handlers"
  names              | "names"
  constants          | "constants"
  signature          | "parameters or flags"
  fingerprint        | "code"
}

// SPEC.md's "same instructions, names and constants, ignoring line positions". The code objects
// among the constants are left to `is_same_family`.
pub spec fn is_same_code(a: Code, b: Code) -> Bool {
  a.bytecode == b.bytecode
    and a.exception_table == b.exception_table
    and a.name == b.name
    and a.qualified_name == b.qualified_name
    and a.names == b.names
    and a.local_names == b.local_names
    and a.cell_names == b.cell_names
    and a.free_names == b.free_names
    and a.variable_names == b.variable_names
    and a.constants == b.constants
    and a.flags == b.flags
    and a.positional_count == b.positional_count
    and a.positional_only_count == b.positional_only_count
    and a.keyword_only_count == b.keyword_only_count
    and a.fingerprint == b.fingerprint
}

// A family is a code object followed by all the ones inside it.
pub spec fn is_same_family(a: [Code], b: [Code]) -> Bool {
  a.size == b.size and every id in 0..a.size { is_same_code(a[id], b[id]) }
}

pub fn difference(a: Code, b: Code) -> Difference? {
  claim (result is none) == is_same_code(a, b)

  if a.bytecode != b.bytecode { return :instructions }
  if a.exception_table != b.exception_table { return :exception_table }
  if a.constants != b.constants { return :constants }
  if a.name != b.name or a.qualified_name != b.qualified_name { return :names }
  if a.names != b.names or a.local_names != b.local_names { return :names }
  if a.cell_names != b.cell_names or a.free_names != b.free_names { return :names }
  if a.variable_names != b.variable_names { return :names }
  if a.flags != b.flags or a.positional_count != b.positional_count { return :signature }
  if a.positional_only_count != b.positional_only_count { return :signature }
  if a.keyword_only_count != b.keyword_only_count { return :signature }
  if a.fingerprint != b.fingerprint { return :fingerprint }
  none
}

pub fn family_difference(a: [Code], b: [Code]) -> Difference? {
  claim (result is none) == is_same_family(a, b)

  if a.size != b.size { return :constants }
  for id in 0..a.size {
    if difference(a[id], b[id]) is some(found) { return found }
  }

  none
}
