// Works out the `global` and `nonlocal` lines that make a body's names compile as they did.
import ./code { Code, family }
import ./syntax { Scope, Statement }

pub fn declarations(codes: [Code], id: Size) -> List<Statement> {
  code = codes[id]
  assigned = used_by(codes[id..id + 1], ["STORE_DEREF", "DELETE_DEREF"])
  declare(:global, global_names(codes, id))
    + declare(:nonlocal, code.free_names.filter(name => assigned.has(name)))
}

pub fn declare(scope: Scope, take names: List<Text>) -> List<Statement> {
  if names.is_empty() { [] } else { [:declare(scope, names)] }
}

pub fn global_names(codes: [Code], id: Size) -> List<Text> {
  writes: [Str] = ["STORE_GLOBAL", "DELETE_GLOBAL"]
  if codes[id].has(:optimized) { return used_by(codes[id..id + 1], writes).keys() }

  // A module or a class uses these instructions only for a name that's declared global.
  names = used_by(codes[id..id + 1], ["LOAD_GLOBAL", "STORE_GLOBAL", "DELETE_GLOBAL"])
  if codes[id].kind() is :class { return names.keys() }

  // A declaration anywhere in a module counts for its top level too.
  names.difference(used_by(family(codes, id)[1..], writes)).keys()
}

pub fn is_bound_anywhere(codes: [Code], name: Str) -> Bool {
  codes.any(code => code.variable_names.has(name))
    or used_by(codes, ["STORE_NAME", "STORE_GLOBAL"]).has(name)
}

fn used_by(codes: [Code], operations: [Str]) -> Set<Text> {
  var names = Set<Text>()
  for code in codes {
    for instruction in code.instructions {
      if operations.has(instruction.name) { names.add(instruction.meaning.trim_prefix("NULL + ")) }
    }
  }

  names
}
